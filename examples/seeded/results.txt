5 Auburn ---+
            +- Yale ----+
12 Yale ----+           |
                        +-----------
4 Duke -----+           |
            +- Duke ----+
13 Vermont -+
