# Acme
acme-users     count=4e9    prefix=usr_  alphabet=hex     length=20  duplicates=prevented
acme-orders    count=9e9    prefix=ord_  alphabet=base62  length=22  duplicates=possible

# Globex
globex-users   count=1.5e9  prefix=usr_e alphabet=hex     length=19  duplicates=prevented
