hsA1	Human
hsA2	Human
mmA	Mouse
ggA	Chicken
acA	Anole
drA1	Zebrafish
olA1	Medaka
drA2	Zebrafish
hsB	Human
mmB1	Mouse
mmB2	Mouse
acB	Anole
xtB	Frog
olB	Medaka
