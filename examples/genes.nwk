[A made-up family, with an old duplication, a later one in fish, and two recent ones.]
(
  ((((hsA1,hsA2),mmA),(ggA,acA)),((drA1,olA1),drA2)),
  ((((hsB,(mmB1,mmB2)),acB),xtB),olB)
);
