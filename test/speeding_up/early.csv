time_s,deck,detector_a,detector_b
0.0,0.02,-0.4,-0.5
0.02,0.01,-0.5,-0.7
0.04,0.06,0.1,0.3
0.06,-0.27,0.0,-0.0
0.08,-0.45,0.3,0.2
0.1,0.72,0.1,-0.1
0.12,0.37,0.1,0.5
0.14,-0.11,0.1,0.5
0.16,0.21,0.1,-0.5
0.18,0.13,0.0,0.4
0.2,0.06,0.5,-0.0
0.22,0.06,0.3,-0.5
0.24,-0.12,-0.2,1.0
0.26,-0.03,0.4,0.3
0.28,-0.08,-0.7,0.5
0.3,-0.12,0.6,-0.7
0.32,-0.13,1.3,0.7
0.34,-0.39,0.8,-0.0
0.36,0.22,3.3,0.2
0.38,-0.3,6.8,0.6
0.4,-0.13,11.1,-0.4
0.42,0.23,18.7,-0.0
0.44,-0.3,29.2,-0.1
0.46,0.0,40.0,0.2
0.48,0.4,46.9,-0.2
0.5,0.11,48.6,-0.0
0.52,0.55,46.3,0.2
0.54,0.85,37.4,-0.1
0.56,1.24,27.5,-0.1
0.58,2.44,17.3,-0.0
0.6,2.72,8.3,0.6
0.62,2.82,4.4,-0.6
0.64,3.4,1.4,0.9
0.66,4.47,0.2,-0.1
0.68,4.48,0.1,-0.3
0.7,5.62,-0.6,-0.2
0.72,5.73,-0.4,0.4
0.82,9.03,0.0,-0.4
0.84,9.98,0.4,-0.1
0.86,10.39,0.3,0.5
0.88,11.06,0.3,-0.1
0.9,11.28,-0.2,0.5
0.92,12.56,0.1,-0.3
0.94,13.03,0.8,0.7
0.96,13.41,-0.0,-0.7
0.98,13.96,0.1,0.0
1.0,15.29,0.8,0.4
1.02,16.1,0.7,-0.6
1.04,16.57,5.4,0.2
1.06,16.79,13.0,0.7
1.08,17.55,32.4,-0.3
1.1,18.98,61.7,0.2
1.12,19.94,89.6,-0.3
1.14,20.84,99.3,1.1
1.16,22.56,82.7,-0.0
1.18,24.91,51.8,-0.1
1.2,27.52,22.5,-0.3
1.22,29.47,8.8,-1.0
1.24,31.83,1.3,-0.3
1.26,34.52,0.5,0.7
1.28,36.57,0.2,0.6
1.3,39.47,-0.2,0.6
1.32,41.39,0.9,0.1
1.34,44.13,0.1,0.4
1.36,47.21,-0.1,-0.2
1.38,49.41,-0.4,-0.8
1.4,51.09,-0.2,0.6
1.42,51.74,-1.4,0.1
1.44,53.32,0.8,0.3
1.46,54.6,0.3,-0.2
1.48,55.77,-0.7,0.3
1.5,56.76,-0.2,0.3
1.52,58.54,-0.5,1.0
1.54,59.36,0.4,0.5
1.56,60.9,0.1,0.9
1.58,62.4,0.2,-0.9
1.6,63.22,0.6,0.1
1.62,64.48,-0.3,-0.2
1.64,66.3,0.2,0.5
1.66,67.19,0.5,-0.3
1.68,68.7,0.9,0.0
1.7,70.12,-0.1,-0.2
1.72,72.01,0.7,0.4
1.74,72.98,0.5,-0.0
1.76,74.46,0.2,0.0
1.78,76.23,0.9,0.7
1.8,76.59,0.9,0.4
1.82,77.1,-0.0,0.6
1.84,75.73,0.4,0.1
1.86,73.52,0.4,-0.0
1.88,71.35,-0.3,-0.1
1.9,69.82,1.1,-0.7
1.92,67.95,-0.0,0.2
1.94,66.28,0.6,-0.1
1.96,63.76,-0.7,-0.0
1.98,62.35,-0.1,0.4
2.0,60.21,0.2,0.5
2.02,57.98,-0.4,-0.6
2.04,56.29,-0.2,-0.2
2.06,54.25,-0.4,0.9
2.08,52.16,-0.3,-0.3
2.1,50.24,-0.6,-0.3
2.12,47.86,0.1,0.0
2.14,45.9,-0.2,-0.1
2.16,44.08,0.3,-0.2
2.18,42.11,-1.0,0.0
2.2,39.68,0.5,0.1
2.22,37.23,0.3,-0.1
2.24,35.35,-1.4,0.2
2.26,32.81,0.5,0.5
2.28,31.09,-0.2,1.5
2.3,28.58,0.1,9.2
2.32,26.22,1.0,31.5
2.34,23.64,0.4,49.0
2.36,22.62,-0.3,36.8
2.38,21.26,-0.2,11.9
2.4,19.68,0.2,2.8
2.42,18.04,-0.6,-0.1
2.44,16.83,-0.4,-0.4
2.46,15.27,-0.0,0.1
2.48,13.37,-0.4,-0.2
2.5,11.95,-0.2,0.2
2.52,10.6,0.3,0.2
2.54,8.6,-0.6,0.4
2.56,7.28,0.1,-0.6
2.58,5.62,-0.3,-0.1
2.6,3.89,-0.7,5.6
2.62,2.82,-0.4,34.8
2.64,0.52,0.3,89.3
2.66,-0.37,-0.1,90.5
2.68,0.11,0.1,34.9
2.7,-0.05,0.5,6.3
2.72,0.19,-0.3,-0.0
2.74,-0.55,-0.5,0.6
2.76,-0.03,-0.7,0.7
2.78,-0.5,0.6,-0.2
