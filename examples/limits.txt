limits ACME
95
120
yes
