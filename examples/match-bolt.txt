match BOLT
ACME
yes
