task part1: 2 30%, 3 50%, 5 20%
task part2: 2 30%, 3 50%, 5 20%
task part3: 2 30%, 3 50%, 5 20%
task part4: 2 30%, 3 50%, 5 20%
task part5: 2 30%, 3 50%, 5 20%
task part6: 2 30%, 3 50%, 5 20%
task part7: 2 30%, 3 50%, 5 20%
task trial1-2-3 after part1, part2, part3: 6 30%, 8 50%, 11 20%
task trial1-2-4 after part1, part2, part4: 6 30%, 8 50%, 11 20%
task trial1-2-5 after part1, part2, part5: 6 30%, 8 50%, 11 20%
task trial1-2-6 after part1, part2, part6: 6 30%, 8 50%, 11 20%
task trial1-2-7 after part1, part2, part7: 6 30%, 8 50%, 11 20%
task trial1-3-4 after part1, part3, part4: 6 30%, 8 50%, 11 20%
task trial1-3-5 after part1, part3, part5: 6 30%, 8 50%, 11 20%
task trial1-3-6 after part1, part3, part6: 6 30%, 8 50%, 11 20%
task trial1-3-7 after part1, part3, part7: 6 30%, 8 50%, 11 20%
task trial1-4-5 after part1, part4, part5: 6 30%, 8 50%, 11 20%
task trial1-4-6 after part1, part4, part6: 6 30%, 8 50%, 11 20%
task trial1-4-7 after part1, part4, part7: 6 30%, 8 50%, 11 20%
task trial1-5-6 after part1, part5, part6: 6 30%, 8 50%, 11 20%
task trial1-5-7 after part1, part5, part7: 6 30%, 8 50%, 11 20%
task trial1-6-7 after part1, part6, part7: 6 30%, 8 50%, 11 20%
task trial2-3-4 after part2, part3, part4: 6 30%, 8 50%, 11 20%
task trial2-3-5 after part2, part3, part5: 6 30%, 8 50%, 11 20%
task trial2-3-6 after part2, part3, part6: 6 30%, 8 50%, 11 20%
task trial2-3-7 after part2, part3, part7: 6 30%, 8 50%, 11 20%
task trial2-4-5 after part2, part4, part5: 6 30%, 8 50%, 11 20%
task trial2-4-6 after part2, part4, part6: 6 30%, 8 50%, 11 20%
task trial2-4-7 after part2, part4, part7: 6 30%, 8 50%, 11 20%
task trial2-5-6 after part2, part5, part6: 6 30%, 8 50%, 11 20%
task trial2-5-7 after part2, part5, part7: 6 30%, 8 50%, 11 20%
task trial2-6-7 after part2, part6, part7: 6 30%, 8 50%, 11 20%
task trial3-4-5 after part3, part4, part5: 6 30%, 8 50%, 11 20%
task trial3-4-6 after part3, part4, part6: 6 30%, 8 50%, 11 20%
task trial3-4-7 after part3, part4, part7: 6 30%, 8 50%, 11 20%
task trial3-5-6 after part3, part5, part6: 6 30%, 8 50%, 11 20%
task trial3-5-7 after part3, part5, part7: 6 30%, 8 50%, 11 20%
task trial3-6-7 after part3, part6, part7: 6 30%, 8 50%, 11 20%
task trial4-5-6 after part4, part5, part6: 6 30%, 8 50%, 11 20%
task trial4-5-7 after part4, part5, part7: 6 30%, 8 50%, 11 20%
task trial4-6-7 after part4, part6, part7: 6 30%, 8 50%, 11 20%
task trial5-6-7 after part5, part6, part7: 6 30%, 8 50%, 11 20%
done part1 took 3
done part2 took 3
done part3 took 3
done part4 took 3
done part5 took 3
done part6 took 3
done part7 took 3
