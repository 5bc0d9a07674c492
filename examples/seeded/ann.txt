5 Auburn ---+
            +- Auburn --+
12 Yale ----+           |
                        +- Duke ----
4 Duke -----+           |
            +- Duke ----+
13 Vermont -+
