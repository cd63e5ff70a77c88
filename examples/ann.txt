status CRUX
---
halt ACME
news pending
yes
