{"subjects":[[{"kind":"comma"},[{"seed":5160213630856973,"grade":14},{"seed":2077401286858946,"grade":19}]]]}