task survey: 1
task road after survey: 2 50%, 4 50%
task rail after survey: 2 1/2, 4 1/2
task opening after road, rail: 1
deadline 5
speedup crew on road costs 1200: 2 90%, 3 10%
