time_s,deck,detector_a,detector_b
0.0,0.12,0.1,0.4
0.02,-0.42,-0.2,-0.4
0.04,-0.32,-0.4,-0.3
0.06,-0.09,-0.4,0.2
0.08,-0.16,-1.3,0.6
0.1,-0.12,4.2,0.1
0.12,0.07,23.5,-0.4
0.14,0.06,47.4,0.7
0.16,0.58,39.7,0.0
0.18,2.36,13.3,0.2
0.2,2.53,1.8,-0.1
0.22,4.77,0.8,-0.6
0.24,6.19,-1.1,0.1
0.26,7.03,-0.9,1.1
0.28,9.03,-0.1,0.0
0.3,9.67,-0.6,0.1
0.32,10.75,0.1,-0.9
0.34,12.7,-0.6,0.8
0.36,14.24,-0.3,-1.0
0.38,14.95,0.2,-0.6
0.4,16.53,5.0,-0.1
0.42,17.55,27.7,-0.2
0.44,19.18,76.1,0.8
0.46,20.45,98.5,-0.0
0.48,24.0,60.2,-0.1
0.5,28.06,16.7,-0.1
0.52,31.41,2.4,0.3
0.54,34.65,0.5,-0.2
0.56,38.66,-0.2,-0.2
0.58,42.02,0.1,1.0
0.6,46.03,0.4,0.2
0.62,49.07,0.3,1.0
0.64,50.85,0.4,0.5
0.66,52.94,0.4,0.7
0.68,55.14,0.6,0.8
0.7,56.16,0.4,0.1
0.72,57.73,-0.3,0.3
0.74,59.66,-0.1,0.1
0.76,60.97,-0.0,0.4
0.78,62.41,-0.6,-0.5
0.8,64.09,0.3,0.5
0.82,65.48,0.1,-0.8
0.84,67.35,-0.5,0.5
0.86,68.09,-0.4,0.1
0.88,69.8,-0.4,0.4
0.9,71.62,0.2,-0.2
0.92,72.64,-0.3,-0.3
0.94,74.35,0.4,-0.1
0.96,75.58,-0.3,0.6
0.98,77.31,0.1,0.1
1.0,77.27,0.1,0.6
1.02,75.51,-1.4,-0.1
1.04,74.34,-0.6,0.1
1.06,71.98,-0.0,0.7
1.08,69.48,-0.6,-0.1
1.1,67.87,-0.5,0.3
1.12,66.41,0.0,-0.2
1.14,64.66,-0.1,-0.4
1.16,63.0,0.2,0.0
1.18,61.34,-0.6,-0.1
1.2,59.27,0.7,0.3
1.22,58.37,0.8,-0.2
1.24,55.72,0.2,-0.1
1.26,54.34,-0.5,0.3
1.28,52.79,0.2,0.2
1.3,50.83,-1.1,-0.1
1.32,49.28,-0.3,0.5
1.34,47.83,0.8,0.1
1.36,46.47,0.3,0.4
1.38,44.31,0.5,0.1
1.4,42.82,0.3,0.2
1.42,41.95,0.4,0.2
1.44,39.53,0.8,0.7
1.46,38.72,0.2,0.6
1.48,36.72,0.4,0.0
1.5,35.17,0.2,0.2
1.52,34.5,0.5,-0.8
1.54,31.93,-0.0,0.1
1.56,30.77,-0.7,1.0
1.58,29.26,-0.3,4.8
1.6,28.25,-0.4,12.5
1.62,26.7,0.9,27.6
1.64,25.87,-0.4,43.3
1.66,24.18,-0.4,50.0
1.68,22.65,0.3,43.4
1.7,21.95,0.1,27.3
1.72,20.6,1.4,13.7
1.74,20.6,0.2,5.1
1.76,20.18,-0.9,1.3
1.78,18.47,-0.1,0.7
1.8,17.52,-0.7,-0.5
1.82,17.02,0.5,0.4
1.84,16.51,-0.3,0.5
1.86,15.4,-0.1,-0.4
1.88,14.64,-0.3,-0.1
1.9,13.26,0.9,-0.0
2.0,9.51,-0.5,0.4
2.02,8.77,-0.0,-0.7
2.04,8.12,-1.0,0.1
2.06,7.75,-0.6,0.4
2.08,7.02,-0.1,0.6
2.1,5.9,-0.2,-0.8
2.12,4.83,-0.7,2.2
2.14,4.52,-0.1,2.5
2.16,4.26,-0.6,9.5
2.18,3.38,0.0,19.4
2.2,2.36,-0.7,37.9
2.22,2.21,0.4,60.9
2.24,0.83,0.2,82.3
2.26,0.25,0.4,98.7
2.28,0.02,0.0,97.9
2.3,0.05,-0.5,86.3
2.32,-0.45,0.1,66.7
2.34,0.2,-0.1,45.2
2.36,0.44,0.4,27.4
2.38,0.44,0.1,13.8
2.4,-0.24,-0.8,7.0
2.42,-0.12,0.3,3.3
2.44,-0.24,0.1,1.8
2.46,0.03,0.5,0.3
2.48,-0.29,-0.1,-0.8
2.5,0.21,-0.3,0.7
2.52,-0.37,0.1,0.2
2.54,-0.06,0.2,-0.4
2.56,-0.32,-0.7,-0.3
2.58,-0.25,0.1,-0.2
2.6,-0.2,-0.4,-1.0
2.62,-0.11,0.2,-0.7
2.64,-0.08,0.3,-0.4
2.66,0.06,-0.2,1.2
2.68,0.42,0.6,-0.3
2.7,0.2,-0.1,0.2
