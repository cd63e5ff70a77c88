halt ACME
news pending
yes
