# The home country, which international numbers and --international need.
country 44 trunk 0 exit 00

# The numbers that are live at the start. The first group of digits is the area code.
range London: 071 xxx xxxx
range London: 081 xxx xxxx
range Leeds: 0532 xxxxxx
range Freephone: 0500 xxxxxx

# Insert a 1 everywhere, except where a longer prefix says otherwise.
1995-04-16 move 0 -> 01
1995-04-16 move 0532 -> 0113 2
1995-04-16 keep 0500

# Merge London's two codes, and later add to them.
2000-04-22 move 0171 -> 020 7
2000-04-22 move 0181 -> 020 8
2005-06-01 range London: 020 3xxx xxxx

2017-06-03 retire 0500

style (020) xxxx xxxx
style (011x) xxx xxxx
