call,name,radio,transmits,receives,modes,sends tones,needs tone,battery
KX1ADA,Ada Okafor,Base,3.5-4 144-148 430-450,,FM LSB,CTCSS DCS,,no
KX1ADA,Ada Okafor,Handheld,144-148 430-450,136-174 400-480,FM,CTCSS DCS,,yes
KX1BEN,Ben Ruiz,Mobile,144-148 430-450,,FM,CTCSS DCS,,yes
KX1CHO,Cho Min-seo,Handheld,144-148 430-450,,FM,CTCSS DCS,,yes
KX1DEV,Dev Patel,Base,144-148,,FM,CTCSS,,no
KX1ELI,Eli Novak,Truck,144-148,,FM,CTCSS,123.0,yes
KX1FAY,Fay Lindqvist,Mobile,144-148,,FM,CTCSS,,yes
KX1FAY,Fay Lindqvist,Field kit,3.5-4 7-7.3,,LSB USB,,,yes
KX1GUS,Gus Brandt,HF rig,3.5-4 7-7.3,,LSB USB AM,,,yes
KX1HAL,Hal Whitaker,Old mobile,144-148,,FM,88.5,,yes
KX1IDA,Ida Moreau,Handheld,430-450,136-174 400-480,FM,CTCSS DCS,,yes
KX1JO,Jo Tanaka,Handheld,144-148,,FM,CTCSS,,yes
KX1KIT,Kit Adeyemi,Mobile,144-148,,FM,CTCSS,,yes
KX1LOU,Lou Ferreira,Handheld,144-148,,FM,CTCSS,,yes
