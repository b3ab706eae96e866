repeater,input,output,needs tone,sends tone,battery
Bald Knob,146.340,146.940,100.0,100.0,no
Water Tower,449.100,444.100,D023,,yes
