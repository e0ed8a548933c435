task design1: 2 25%, 3 50%, 4 25%
task order1 after design1: 2 25%, 3 50%, 4 25%
task build1 after order1, review: 7 20%, 8 70%, 10 10%
task design2: 2 20%, 3 70%, 6 10%
task order2 after design2: 3 30%, 4 60%, 5 10%
task build2 after order2, review: 7 30%, 8 45%, 10 25%
task design3: 1 20%, 2 55%, 3 25%
task order3 after design3: 3 20%, 5 55%, 6 25%
task build3 after order3, review: 7 30%, 9 45%, 10 25%
task design4: 1 25%, 2 65%, 5 10%
task order4 after design4: 4 30%, 5 60%, 8 10%
task build4 after order4, review: 5 30%, 7 45%, 9 25%
task design5: 2 30%, 4 50%, 6 20%
task order5 after design5: 3 20%, 4 55%, 5 25%
task build5 after order5, review: 5 30%, 7 50%, 9 20%
task design6: 3 25%, 5 50%, 6 25%
task order6 after design6: 2 20%, 4 60%, 5 20%
task build6 after order6, review: 6 20%, 8 55%, 9 25%
task design7: 3 25%, 5 50%, 7 25%
task order7 after design7: 4 30%, 6 50%, 7 20%
task build7 after order7, review: 5 25%, 7 50%, 10 25%
task design8: 1 30%, 2 45%, 4 25%
task order8 after design8: 4 25%, 6 50%, 8 25%
task build8 after order8, review: 7 20%, 9 60%, 11 20%
task design9: 1 25%, 2 65%, 3 10%
task order9 after design9: 3 30%, 4 60%, 6 10%
task build9 after order9, review: 6 20%, 8 70%, 10 10%
task design10: 2 20%, 4 60%, 7 20%
task order10 after design10: 3 25%, 5 50%, 7 25%
task build10 after order10, review: 5 20%, 6 70%, 7 10%
task design11: 1 20%, 2 60%, 5 20%
task order11 after design11: 2 25%, 4 65%, 5 10%
task build11 after order11, review: 6 30%, 8 45%, 10 25%
task design12: 1 25%, 2 50%, 5 25%
task order12 after design12: 3 25%, 5 55%, 6 20%
task build12 after order12, review: 6 20%, 8 70%, 9 10%
task design13: 1 20%, 3 70%, 5 10%
task order13 after design13: 4 20%, 5 70%, 8 10%
task build13 after order13, review: 5 25%, 6 50%, 7 25%
task design14: 1 30%, 2 50%, 3 20%
task order14 after design14: 4 25%, 6 50%, 8 25%
task build14 after order14, review: 6 20%, 7 60%, 9 20%
task design15: 2 25%, 4 65%, 5 10%
task order15 after design15: 2 30%, 4 50%, 6 20%
task build15 after order15, review: 7 30%, 8 60%, 9 10%
task design16: 3 20%, 5 55%, 8 25%
task order16 after design16: 2 30%, 4 60%, 7 10%
task build16 after order16, review: 6 20%, 8 60%, 9 20%
task design17: 3 30%, 5 60%, 8 10%
task order17 after design17: 2 25%, 3 50%, 4 25%
task build17 after order17, review: 5 25%, 7 50%, 8 25%
task design18: 1 25%, 3 55%, 4 20%
task order18 after design18: 4 25%, 6 50%, 8 25%
task build18 after order18, review: 6 20%, 7 70%, 8 10%
task design19: 2 25%, 3 65%, 5 10%
task order19 after design19: 4 25%, 5 50%, 7 25%
task build19 after order19, review: 7 30%, 8 60%, 10 10%
task design20: 3 25%, 4 65%, 6 10%
task order20 after design20: 4 20%, 6 55%, 8 25%
task build20 after order20, review: 6 30%, 8 60%, 11 10%
task review after design1, design2, design3, design4, design5, design6, design7, design8, design9, design10, design11, design12, design13, design14, design15, design16, design17, design18, design19, design20: 0 20%, 1 70%, 2 10%
deadline 20
speedup panel on review costs 40000.00: 1 75%, 2 25%
speedup crew on build2 costs 25000.00: 5 50%, 7 50%
