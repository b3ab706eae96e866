date,from,from radio,to,to radio,frequency,mode,heard,notes
2026-10-03,KX1ADA,Base,Bald Knob,,,,yes,
2026-10-03,Bald Knob,,KX1ADA,Base,,,yes,
2026-10-03,KX1BEN,,Bald Knob,,,,yes,
2026-10-03,Bald Knob,,KX1BEN,,,,yes,
2026-10-03,KX1DEV,,Bald Knob,,,,yes,
2026-10-03,Bald Knob,,KX1DEV,,,,yes,
2026-10-03,KX1FAY,Mobile,Bald Knob,,,,yes,
2026-10-03,Bald Knob,,KX1FAY,Mobile,,,yes,
2026-10-03,KX1KIT,,Bald Knob,,,,yes,
2026-10-03,Bald Knob,,KX1KIT,,,,yes,
2026-10-03,KX1HAL,,Bald Knob,,,,yes,with the tone switched off at the site
2026-10-03,Bald Knob,,KX1HAL,,,,yes,
2026-10-03,KX1JO,,Bald Knob,,,,no,too weak from the valley
2026-10-03,Bald Knob,,KX1JO,,,,yes,
2026-10-03,KX1ADA,Handheld,Water Tower,,,,yes,
2026-10-03,Water Tower,,KX1ADA,Handheld,,,yes,
2026-10-03,KX1CHO,,Water Tower,,,,yes,
2026-10-03,Water Tower,,KX1CHO,,,,yes,
2026-10-03,KX1IDA,,Water Tower,,,,no,
2026-11-07,KX1IDA,,Water Tower,,,,yes,new antenna
2026-10-03,Water Tower,,KX1IDA,,,,yes,
2026-11-07,KX1ADA,Handheld,KX1BEN,,146.520,,yes,
2026-11-07,KX1BEN,,KX1ADA,Handheld,146.520,,yes,
2026-11-07,KX1BEN,,KX1ELI,,146.550,,yes,
2026-11-07,KX1ELI,,KX1BEN,,146.550,,yes,
2026-11-07,KX1ELI,,KX1FAY,Mobile,146.550,,yes,
2026-11-07,KX1FAY,Mobile,KX1ELI,,146.550,,yes,
2026-11-07,KX1FAY,Field kit,KX1GUS,,3.985,LSB,yes,
2026-11-07,KX1GUS,,KX1FAY,Field kit,3.985,LSB,yes,
2026-11-07,KX1ADA,Base,KX1GUS,,3.985,LSB,yes,Gus's reply wasn't tried
2026-11-07,KX1DEV,,KX1HAL,,146.520,,yes,
2026-11-07,KX1HAL,,KX1DEV,,146.520,,yes,
2026-11-07,KX1KIT,,KX1LOU,,146.580,,yes,
2026-11-07,KX1LOU,,KX1KIT,,146.580,,yes,
