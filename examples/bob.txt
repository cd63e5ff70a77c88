limits BOLT
45
65
yes
---
limits ACME
95
120
yes
