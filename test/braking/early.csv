time_s,deck,detector_a,detector_b
0.0,0.02,-0.4,-0.5
0.02,0.01,-0.5,-0.7
0.04,0.06,0.1,0.3
0.06,-0.27,0.0,-0.0
0.08,-0.45,0.6,0.2
0.1,0.72,4.7,-0.1
0.12,0.37,23.6,0.5
0.14,-0.11,48.3,0.5
0.16,1.17,39.8,-0.5
0.18,2.43,13.5,0.4
0.2,3.68,2.4,-0.0
0.22,5.0,0.4,-0.5
0.24,6.13,-0.2,1.0
0.32,11.3,0.6,0.7
0.34,12.31,-0.7,-0.0
0.36,14.19,0.1,0.2
0.38,14.93,0.6,0.6
0.4,16.35,3.8,-0.4
0.42,17.95,26.5,-0.0
0.44,18.66,76.3,-0.1
0.46,20.57,99.9,0.2
0.48,24.63,60.7,-0.2
0.5,27.99,16.4,-0.0
0.52,31.54,1.9,0.2
0.54,34.92,-1.1,-0.1
0.56,38.37,-0.3,-0.1
0.58,42.59,0.1,-0.0
0.6,45.86,-0.9,0.6
0.62,48.92,0.2,-0.6
0.64,50.98,-0.2,0.9
0.66,53.1,-0.3,-0.1
0.68,54.14,-0.0,-0.3
0.7,56.3,-0.7,-0.2
0.72,57.41,-0.4,0.4
0.74,59.27,0.3,0.6
0.76,61.14,-0.7,0.3
0.78,61.82,-0.0,1.0
0.8,63.83,-0.2,0.1
0.82,65.42,0.0,-0.4
0.84,67.26,0.4,-0.1
0.86,68.54,0.3,0.5
0.88,70.06,0.3,-0.1
0.9,71.11,-0.2,0.5
0.92,73.2,0.1,-0.3
0.94,74.46,0.8,0.7
0.96,75.62,-0.0,-0.7
0.98,76.93,0.1,0.0
1.0,77.39,0.6,0.4
1.02,75.67,-0.3,-0.6
1.04,73.61,1.3,0.2
1.06,71.31,0.1,0.7
1.08,69.56,0.4,-0.3
1.1,68.47,0.4,0.2
1.12,66.93,-0.2,-0.3
1.14,65.14,-0.4,1.1
1.16,62.84,-0.5,-0.0
1.18,61.17,0.1,-0.1
1.2,59.75,-1.2,-0.3
1.22,57.65,0.9,-1.0
1.24,55.95,-0.6,-0.3
1.26,54.58,0.2,0.7
1.28,52.56,0.1,0.6
1.3,51.37,-0.2,0.6
1.32,49.2,0.9,0.1
1.34,47.83,0.1,0.4
1.36,46.79,-0.1,-0.2
1.38,44.86,-0.4,-0.8
1.4,43.37,-0.2,0.6
1.42,41.25,-1.4,0.1
1.44,40.07,0.8,0.3
1.46,38.58,0.3,-0.2
1.48,37.0,-0.7,0.3
1.5,35.23,-0.2,0.4
1.52,34.26,-0.5,1.0
1.54,32.34,0.4,0.7
1.56,31.12,0.1,2.0
1.58,29.88,0.2,3.5
1.6,27.95,0.6,13.1
1.62,26.47,-0.3,27.7
1.64,25.56,0.2,43.9
1.66,23.73,0.5,49.7
1.68,22.97,0.9,42.9
1.7,22.1,-0.1,27.3
1.72,21.71,0.7,13.8
1.74,20.41,0.5,4.9
1.76,19.61,0.2,1.5
1.78,19.09,0.9,1.0
1.8,17.16,0.9,0.4
1.82,16.75,-0.0,0.6
1.84,16.39,0.4,0.1
1.86,15.21,0.4,-0.0
1.88,14.1,-0.3,-0.1
1.9,13.65,1.1,-0.7
1.92,12.89,-0.0,0.2
1.94,12.35,0.6,-0.1
1.96,10.99,-0.7,-0.0
1.98,10.75,-0.1,0.4
2.0,9.81,0.2,0.5
2.02,8.8,-0.4,-0.6
2.04,8.36,-0.2,-0.2
2.06,7.59,-0.4,0.9
2.08,6.8,-0.3,-0.3
2.1,6.2,-0.6,-0.1
2.12,5.16,0.1,1.0
2.14,4.56,-0.2,3.2
2.16,4.13,0.3,8.5
2.18,3.57,-1.0,19.8
2.2,2.58,0.5,37.6
2.22,1.59,0.3,60.3
2.24,1.18,-1.4,83.1
2.26,0.15,0.5,97.8
2.28,0.22,-0.2,99.1
2.3,-0.1,0.1,87.0
2.32,-0.26,1.0,67.3
2.34,-0.62,0.4,44.5
2.36,-0.07,-0.3,26.7
2.38,0.07,-0.2,13.6
2.4,-0.0,0.2,7.7
2.42,-0.12,-0.6,2.7
2.44,0.2,-0.4,0.8
2.46,0.17,-0.0,0.5
2.48,-0.19,-0.4,-0.0
2.5,-0.05,-0.2,0.3
2.52,0.16,0.3,0.2
2.54,-0.27,-0.6,0.4
2.56,0.0,0.1,-0.6
2.58,-0.06,-0.3,-0.4
2.6,-0.19,-0.7,0.0
2.62,0.35,-0.4,0.0
2.64,-0.33,0.3,0.9
2.66,-0.37,-0.1,0.7
2.68,0.11,0.1,-1.0
2.7,-0.05,0.5,0.7
