book 0: [(9768, 9768), (10335, 9768), (12261, 9770), (19453, 9768), (48729, 9770), (16374, 9767), (10914, 9767), (13112, 9767), (12402, 9767), (11888, 9768), (14704, 9768), (24143, 9767)]
book 1: [(9768, 9768), (10346, 9768), (12327, 9767), (19451, 9768), (49573, 9767), (16970, 9767), (22855, 9768), (13051, 9768), (12299, 9769), (11824, 9768), (14876, 9768), (23116, 9767)]
book 2: [(9768, 9768), (10294, 9768), (12248, 9768), (19394, 9769), (49463, 9767), (15769, 9768), (34892, 9767), (13100, 9767), (12344, 9767), (11832, 9768), (14841, 9768), (24063, 9768)]
book 3: [(9768, 9768), (10319, 9767), (12216, 9769), (19516, 9769), (49590, 9767), (15172, 9768), (26854, 9770), (13051, 9767), (12272, 9768), (11877, 9767), (14857, 9767), (23772, 9767)]
book 4: [(50015, 50008), (53056, 50009), (62907, 50007), (100614, 50010), (253573, 50007), (84569, 50008), (107927, 50009), (67119, 50006), (62945, 50007), (56797, 50008), (75715, 50010), (121955, 50009)]
book 5: [(9768, 9768), (10322, 9767), (12344, 9767), (19812, 9768), (49039, 9767), (16673, 9767), (18848, 9768), (12933, 9769), (12371, 9766), (11923, 9767), (14703, 9770), (23623, 9768)]
book 6: [(9768, 9768), (10264, 9768), (12308, 9768), (19912, 9769), (48473, 9769), (17870, 9768), (22842, 9766), (13021, 9768), (12271, 9768), (11881, 9767), (14787, 9769), (23461, 9767)]
book 7: [(9768, 9768), (10307, 9768), (12350, 9768), (19955, 9767), (50064, 9768), (12772, 9767), (22890, 9766), (13119, 9767), (12203, 9768), (11832, 9768), (14873, 9767), (24456, 9768)]
book 8: [(9768, 9768), (10359, 9768), (12236, 9767), (19747, 9767), (49593, 9768), (17577, 9768), (14861, 9768), (13104, 9767), (12242, 9767), (11928, 9768), (14777, 9769), (23621, 9769)]
book 9: [(50015, 50008), (52847, 50008), (63177, 50008), (100923, 50008), (255991, 50005), (80134, 50007), (83901, 50008), (67542, 50008), (63234, 50007), (56850, 50008), (75578, 50007), (120341, 50007)]
