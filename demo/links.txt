# Each line is a page, and then a template that it includes.
20 10    # Infobox country includes Flag
21 10    # Infobox city includes Flag
30 21    # Infobox capital includes Infobox city...
21 30    # ...which includes it back
100 20   # France
101 30   # Paris
102 21   # Singapore is a city...
102 20   # ...and a country
103 40   # Oak includes only Taxobox
