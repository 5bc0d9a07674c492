5 Auburn ---+
            +- Yale ----+
12 Yale ----+           |
                        +- Yale ----
4 Duke -----+           |
            +- Duke ----+
13 Vermont -+
