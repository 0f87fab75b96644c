# A start for Polish surnames, and for how German and English stonecutters spelled them.

# A wife's or a daughter's form of the family name
ski$, ska$, scy$, sky$, skich$ -> ski
cki$, cka$, ccy$, cky$, tzki$, tzky$, ckich$ -> cki
owa$, ówna$, owna$, owie$ ->

# Accents, which wear away
ą -> a
ę -> e
ł -> l
ń -> n
ó -> o

# One sound with several spellings
sz, ś, sch, sh -> s
cz, ć, tsch -> c
rz, ż, ź -> z
ch -> h
w -> v
y, j -> i
