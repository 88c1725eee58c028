time_s,deck,detector_a,detector_b
0.0,0.12,0.1,0.4
0.02,-0.42,-0.2,-0.4
0.04,-0.32,-0.4,-0.3
0.06,-0.09,-0.5,0.2
0.08,-0.16,-1.6,0.6
0.1,-0.12,-0.4,0.1
0.12,0.07,0.0,-0.4
0.14,0.06,-0.8,0.7
0.16,-0.38,-0.1,0.0
0.18,0.07,-0.1,0.2
0.2,-1.09,-0.1,-0.1
0.22,-0.17,0.7,-0.6
0.24,-0.06,-1.1,0.1
0.26,-0.53,-0.8,1.1
0.28,0.17,0.0,0.0
0.3,-0.48,-0.3,0.1
0.32,-0.68,0.7,-0.9
0.34,-0.0,0.9,0.8
0.36,0.27,2.9,-1.0
0.38,-0.28,6.4,-0.6
0.4,0.05,12.3,-0.1
0.42,-0.17,19.9,-0.2
0.44,0.22,29.0,0.8
0.46,-0.12,38.6,-0.0
0.48,-0.23,46.5,-0.1
0.5,0.19,48.8,-0.1
0.52,0.42,46.8,0.3
0.54,0.58,38.9,-0.2
0.56,1.53,27.5,-0.2
0.58,1.87,17.4,1.0
0.6,2.89,9.6,0.2
0.62,2.97,4.5,1.0
0.64,3.27,2.0,0.5
0.66,4.31,0.9,0.7
0.68,5.47,0.8,0.8
0.7,5.48,0.4,0.1
0.72,6.05,-0.3,0.3
0.74,7.0,-0.1,0.1
0.76,7.35,-0.0,0.4
0.78,7.85,-0.6,-0.5
0.8,8.61,0.3,0.5
0.82,9.09,0.1,-0.8
0.84,10.07,-0.5,0.5
0.86,9.94,-0.4,0.1
0.88,10.8,-0.4,0.4
0.9,11.8,0.2,-0.2
0.92,12.01,-0.3,-0.3
0.94,12.92,0.4,-0.1
0.96,13.37,-0.3,0.6
0.98,14.35,0.1,0.1
1.0,15.17,0.3,0.6
1.02,15.95,-0.4,-0.1
1.04,17.3,3.4,0.1
1.06,17.46,12.9,0.7
1.08,17.48,31.3,-0.1
1.1,18.38,60.7,0.3
1.12,19.42,89.8,-0.2
1.14,20.37,99.7,-0.4
1.16,22.72,83.4,0.0
1.18,25.08,51.2,-0.1
1.2,27.04,24.4,0.3
1.22,30.19,8.7,-0.2
1.24,31.6,2.2,-0.1
1.26,34.28,-0.2,0.3
1.28,36.81,0.2,0.2
1.3,38.93,-1.1,-0.1
1.32,41.48,-0.3,0.5
1.34,44.14,0.8,0.1
1.36,46.89,0.3,0.4
1.38,48.85,0.5,0.1
1.4,50.55,0.3,0.2
1.42,52.44,0.4,0.2
1.44,52.78,0.8,0.7
1.46,54.74,0.2,0.6
1.48,55.49,0.4,0.0
1.5,56.7,0.2,0.2
1.52,58.78,0.5,-0.8
1.54,58.95,-0.0,-0.1
1.56,60.55,-0.7,-0.1
1.58,61.78,-0.3,0.4
1.6,63.51,-0.4,-0.6
1.62,64.71,0.9,-0.3
1.64,66.61,-0.4,-0.1
1.66,67.65,-0.4,0.0
1.68,68.39,0.3,0.6
1.7,69.96,0.1,-0.2
1.72,70.89,1.4,0.3
1.74,73.17,0.2,0.1
1.76,75.04,-0.9,-0.2
1.78,75.61,-0.1,0.3
1.8,76.94,-0.7,-0.6
1.82,77.37,0.5,0.4
1.84,75.86,-0.3,0.5
1.86,73.71,-0.1,-0.4
1.88,71.88,-0.3,-0.1
1.9,69.43,0.9,-0.0
1.92,67.65,-0.1,-0.1
1.94,65.9,-0.9,-0.6
1.96,64.08,0.5,-0.5
1.98,62.01,-0.3,-1.1
2.0,59.91,-0.5,0.4
2.02,57.95,-0.0,-0.7
2.04,56.05,-1.0,0.1
2.06,54.41,-0.6,0.4
2.08,52.39,-0.1,0.6
2.1,49.94,-0.2,-1.0
2.12,47.54,-0.7,1.2
2.14,45.86,-0.1,-0.7
2.16,44.22,-0.6,0.7
2.18,41.92,0.0,-0.3
2.2,39.47,-0.7,0.3
2.22,37.85,0.4,0.5
2.24,34.99,0.2,-0.5
2.26,32.91,0.4,1.3
2.28,30.89,0.0,0.4
2.3,28.73,-0.5,8.5
2.32,26.03,0.1,30.9
2.34,24.46,-0.1,49.7
2.36,23.13,0.4,37.4
2.38,21.63,0.1,12.2
2.4,19.44,-0.8,2.1
2.42,18.04,0.3,0.6
2.44,16.39,0.1,0.6
2.46,15.13,0.5,-0.1
2.54,8.8,0.2,-0.4
2.56,6.95,-0.7,-0.3
2.58,5.44,0.1,0.2
2.6,3.88,-0.4,4.6
2.62,2.36,0.2,34.1
2.64,0.77,0.3,88.0
2.66,0.06,-0.2,91.0
2.68,0.42,0.6,35.6
2.7,0.2,-0.1,5.7
2.72,-0.17,0.1,-0.1
2.74,0.09,0.9,-0.7
2.76,-0.4,0.3,0.4
2.78,-0.11,0.3,0.2
