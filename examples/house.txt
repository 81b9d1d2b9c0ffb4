# A two-storey house with a weak shower upstairs. These figures only illustrate: use your own.

size cu13 14.5 95
friction cu13 4:1.9 8:6.9 12:14.6 16:24.9 20:37.6
fitting cu13 elbow 0.4 9
fitting cu13 tee 0.6 15
fitting cu13 valve 0.2 120

size cu19 20.6 155
friction cu19 4:0.35 8:1.25 12:2.6 20:6.8 30:14.4
fitting cu19 elbow 0.6 21
fitting cu19 tee 0.9 36
fitting cu19 valve 0.25 175

size cu25 26.8 260
friction cu25 4:0.1 8:0.35 12:0.73 20:1.9 30:4 50:10.3
fitting cu25 elbow 0.8 48
fitting cu25 tee 1.4 95
fitting cu25 valve 0.3 270

stand 1 1100
stand 1.5 1500
stand 2 2100
stand 4 5200

tank stand 0.3 low 0.15 full 1.2

pipe main cu13
  bend valve
  drop 0.3
  bend elbow
  length 4
  bend elbow
  drop 2
  bend tee
  pipe bath cu13
    length 2
    bend tee
    faucet basin 4 0.5
    pipe riser cu13
      rise 1.4
      bend elbow
      faucet shower 8 0.8
    back
  back
  pipe downstairs cu13
    drop 2.6
    bend elbow
    length 4
    faucet sink 6 1
  back
back
