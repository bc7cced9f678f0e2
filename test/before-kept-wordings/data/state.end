
4222707209 20704 62 2 5288
