ann#1: disconnect 555-0101 elm/1 mill, connect 555-0101 elm/3 mill
bob#1: connect 555-0103 elm/3 inn
bob crashes and restarts
in sync: ann, bob, cy

What cy sees
Lines:
  uncertain  555-0101? > elm/1? > mill?
  certain    555-0102 > elm/2 > forge
  uncertain  555-0103? > (open)
Set aside:
  ann#1  disconnect 555-0101 elm/1 mill, connect 555-0101 elm/3 mill
         clashes with bob#1; puts 555-0101 in doubt
  bob#1  connect 555-0103 elm/3 inn
         clashes with ann#1; puts 555-0103 in doubt
Inspect:
  555-0101  because of ann#1
  555-0103  because of bob#1
  elm/1     because of ann#1
  elm/3     because of ann#1, bob#1
  mill      because of ann#1
  inn       because of bob#1
Spare:
  elm/4

cy's job is refused: it uses 555-0103, which bob#1 left in dispute
cy#1: observe elm/3 from 555-0103 to inn
cy#2: observe elm/1 from nothing to nothing
cy#3: observe 555-0101 from nothing to nothing
cy#4: observe mill from nothing to nothing
cy#5: connect 555-0101 elm/4 mill
in sync: ann, bob, cy

What ann sees
Lines:
  certain  555-0101 > elm/4 > mill
  certain  555-0102 > elm/2 > forge
  certain  555-0103 > elm/3 > inn
Set aside:
  ann#1  disconnect 555-0101 elm/1 mill, connect 555-0101 elm/3 mill
         clashes with bob#1; settled by inspection
  bob#1  connect 555-0103 elm/3 inn
         clashes with ann#1; settled by inspection
Inspect: none
Spare:
  elm/1

