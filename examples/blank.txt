                                    ___________
Michigan -------+                        |                        +---- Duke
                +-----------+            |            +-----------+
Michigan State -+           |            |            |           +-- Dayton
                            +------------+------------+
                            |                         |           +- Gonzaga
North Carolina -------------+                         +-----------+
                                                                  +----- BYE
