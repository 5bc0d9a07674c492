                                    ____Mich___
Michigan -------+                        |                        +---- Duke
                +- Michigan +            |            +---- Duke -+
Michigan State -+           |            |            |           +-- Dayton
                            +- Mich -----+----- Duke -+
                            |                         |           +- Gonzaga
North Carolina -------------+                         +---- Gonz -+
                                                                  +----- BYE
