                                    __Gonzaga__
Michigan -------+                        |                        +---- Duke
                +- Mich St -+            |            +------ Du -+
Michigan State -+           |            |            |           +-- Dayton
                            +- NC -------+----- Gonz -+
                            |                         |           +- Gonzaga
North Carolina -------------+                         +---- Gonz -+
                                                                  +----- BYE
