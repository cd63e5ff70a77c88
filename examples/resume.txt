resume ACME
news out
yes
