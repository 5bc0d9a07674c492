                                    ___________
Michigan -------+                        |                        +---- Duke
                +- Mich St -+            |            +---- Duke -+
Michigan State -+           |            |            |           +-- Dayton
                            +------------+------------+
                            |                         |           +- Gonzaga
North Carolina -------------+                         +-----------+
                                                                  +----- BYE
