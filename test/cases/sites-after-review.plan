task design1: 2 30%, 3 50%, 5 20%
task order1 after design1: 3 30%, 4 50%, 7 20%
task build1 after order1, review: 6 30%, 8 50%, 11 20%
task design2: 2 30%, 3 50%, 5 20%
task order2 after design2: 3 30%, 4 50%, 7 20%
task build2 after order2, review: 6 30%, 8 50%, 11 20%
task design3: 2 30%, 3 50%, 5 20%
task order3 after design3: 3 30%, 4 50%, 7 20%
task build3 after order3, review: 6 30%, 8 50%, 11 20%
task design4: 2 30%, 3 50%, 5 20%
task order4 after design4: 3 30%, 4 50%, 7 20%
task build4 after order4, review: 6 30%, 8 50%, 11 20%
task design5: 2 30%, 3 50%, 5 20%
task order5 after design5: 3 30%, 4 50%, 7 20%
task build5 after order5, review: 6 30%, 8 50%, 11 20%
task design6: 2 30%, 3 50%, 5 20%
task order6 after design6: 3 30%, 4 50%, 7 20%
task build6 after order6, review: 6 30%, 8 50%, 11 20%
task design7: 2 30%, 3 50%, 5 20%
task order7 after design7: 3 30%, 4 50%, 7 20%
task build7 after order7, review: 6 30%, 8 50%, 11 20%
task design8: 2 30%, 3 50%, 5 20%
task order8 after design8: 3 30%, 4 50%, 7 20%
task build8 after order8, review: 6 30%, 8 50%, 11 20%
task design9: 2 30%, 3 50%, 5 20%
task order9 after design9: 3 30%, 4 50%, 7 20%
task build9 after order9, review: 6 30%, 8 50%, 11 20%
task design10: 2 30%, 3 50%, 5 20%
task order10 after design10: 3 30%, 4 50%, 7 20%
task build10 after order10, review: 6 30%, 8 50%, 11 20%
task design11: 2 30%, 3 50%, 5 20%
task order11 after design11: 3 30%, 4 50%, 7 20%
task build11 after order11, review: 6 30%, 8 50%, 11 20%
task design12: 2 30%, 3 50%, 5 20%
task order12 after design12: 3 30%, 4 50%, 7 20%
task build12 after order12, review: 6 30%, 8 50%, 11 20%
task design13: 2 30%, 3 50%, 5 20%
task order13 after design13: 3 30%, 4 50%, 7 20%
task build13 after order13, review: 6 30%, 8 50%, 11 20%
task design14: 2 30%, 3 50%, 5 20%
task order14 after design14: 3 30%, 4 50%, 7 20%
task build14 after order14, review: 6 30%, 8 50%, 11 20%
task review after design1, design2, design3, design4, design5, design6, design7, design8, design9, design10, design11, design12, design13, design14: 1 30%, 2 50%, 4 20%
done design1 took 3
done design2 took 3
done design3 took 3
done design4 took 3
done design5 took 3
done design6 took 3
done design7 took 3
done design8 took 3
done design9 took 3
done design10 took 3
done design11 took 3
done design12 took 3
done design13 took 3
done design14 took 3
done review took 4
