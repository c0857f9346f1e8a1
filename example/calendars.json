{
  "lunar": {
    "cycle_years": 30,
    "leap_years": [2, 5, 7, 10, 13, 16, 18, 21, 24, 26, 29],
    "month_lengths": [30, 29, 30, 29, 30, 29, 30, 29, 30, 29, 30, 29],
    "margin_days": 2
  },
  "solar": {
    "month_lengths": [31, 31, 31, 31, 31, 31, 30, 30, 30, 30, 30, 29],
    "new_years": {
      "1304": "1925-03-21", "1305": "1926-03-22", "1306": "1927-03-22", "1307": "1928-03-21",
      "1308": "1929-03-21", "1309": "1930-03-21", "1310": "1931-03-22", "1311": "1932-03-21",
      "1312": "1933-03-21", "1313": "1934-03-21", "1314": "1935-03-22", "1315": "1936-03-21",
      "1316": "1937-03-21", "1317": "1938-03-21", "1318": "1939-03-22", "1319": "1940-03-21",
      "1320": "1941-03-21", "1321": "1942-03-21", "1322": "1943-03-22", "1323": "1944-03-21",
      "1324": "1945-03-21", "1325": "1946-03-21", "1326": "1947-03-22", "1327": "1948-03-21",
      "1328": "1949-03-21", "1329": "1950-03-21", "1330": "1951-03-22", "1331": "1952-03-21",
      "1332": "1953-03-21", "1333": "1954-03-21", "1334": "1955-03-22", "1335": "1956-03-21",
      "1336": "1957-03-21", "1337": "1958-03-21", "1338": "1959-03-22", "1339": "1960-03-21",
      "1340": "1961-03-21"
    }
  }
}
