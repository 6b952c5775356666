# The site.
COAL around 6

* below 1  # any other
coal above 2
