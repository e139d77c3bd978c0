((((Human,Mouse)Mammals,(Chicken,Anole)Reptiles)Amniotes,Frog)Tetrapods,(Zebrafish,Medaka)Teleosts)Bony_vertebrates;
