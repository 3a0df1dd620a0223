# page, namespace, title
10	10	Template:Flag
20	10	Template:Infobox_country
21	10	Template:Infobox_city
30	10	Template:Infobox_capital
100	0	France
101	0	Paris
102	0	Singapore
103	0	Oak
