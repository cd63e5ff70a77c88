match ACME
BOLT
yes
