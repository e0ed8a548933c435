task design1: 2 30%, 3 50%, 5 20%
task order1 after design1: 3 30%, 4 50%, 7 20%
task build1 after order1, review: 6 30%, 8 50%, 11 20%
task design2: 2 30%, 3 50%, 5 20%
task order2 after design2: 3 30%, 4 50%, 7 20%
task build2 after order2, review: 6 30%, 8 50%, 11 20%
task design3: 2 30%, 3 50%, 5 20%
task order3 after design3: 3 30%, 4 50%, 7 20%
task build3 after order3, review: 6 30%, 8 50%, 11 20%
task design4: 2 30%, 3 50%, 5 20%
task order4 after design4: 3 30%, 4 50%, 7 20%
task build4 after order4, review: 6 30%, 8 50%, 11 20%
task design5: 2 30%, 3 50%, 5 20%
task order5 after design5: 3 30%, 4 50%, 7 20%
task build5 after order5, review: 6 30%, 8 50%, 11 20%
task design6: 2 30%, 3 50%, 5 20%
task order6 after design6: 3 30%, 4 50%, 7 20%
task build6 after order6, review: 6 30%, 8 50%, 11 20%
task design7: 2 30%, 3 50%, 5 20%
task order7 after design7: 3 30%, 4 50%, 7 20%
task build7 after order7, review: 6 30%, 8 50%, 11 20%
task design8: 2 30%, 3 50%, 5 20%
task order8 after design8: 3 30%, 4 50%, 7 20%
task build8 after order8, review: 6 30%, 8 50%, 11 20%
task design9: 2 30%, 3 50%, 5 20%
task order9 after design9: 3 30%, 4 50%, 7 20%
task build9 after order9, review: 6 30%, 8 50%, 11 20%
task review after design1, design2, design3, design4, design5, design6, design7, design8, design9: 1 30%, 2 50%, 4 20%
