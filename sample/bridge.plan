# Replacing a river bridge. Durations are in weeks.
deadline 20

task survey: 2 70%, 5 30%
task permits: 4 50%, 5 30%, 8 20%
task design after survey: 3 50%, 5 50%
task steel after design: 6 75%, 10 25%
task piers after design, permits: 7 2/3, 9 1/3
task roads after permits: 9 50%, 12 50%
task deck after steel, piers: 4
task opening after deck, roads: 1

speedup drones on survey costs 15000: 2 90%, 3 10%
speedup second-mill on steel costs 40000: 6
speedup night-shift on roads costs 25000: 5 50%, 8 50%
