                                    ____Zags___
Michigan -------+                        |                        +---- Duke
                +- Sparty --+            |            +------ Du -+
Michigan State -+           |            |            |           +-- Dayton
                            +- UNC ------+----- Zags -+
                            |                         |           +- Gonzaga
North Carolina -------------+                         +-----------+
                                                                  +----- BYE
