5 Auburn ---+
            +- Yale ----+
12 Yale ----+           |
                        +- Yale ----
4 Duke -----+           |
            +- Vermont -+
13 Vermont -+
