                                    ____Duke___
Michigan -------+                        |                        +---- Duke
                +- Mich ----+            |            +----- Day -+
Michigan State -+           |            |            |           +-- Dayton
                            +- Carolina -+-------- G -+
                            |                         |           +- Gonzaga
North Carolina -------------+                         +------- G -+
                                                                  +----- BYE
