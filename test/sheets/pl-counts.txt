Language  pl
Rule      nplurals=3; plural=n==1 ? 0 : n%10>=2 && n%10<=4 && (n%100<10 || n%100>=20) ? 1 : 2;
Searched  every count from 0 to 3,000,000
Pattern   repeats every 100 counts from 2 on
Counts    1, 12, 1022

Among the counts searched
  form 0  chosen for  1
             such as  1
  form 1  chosen for  counts ending in 2-4
             but not  counts ending in 12-14
             such as  1022
  form 2  chosen for  counts ending in 0-1, 5-9
             and for  counts ending in 12-14
             but not  1
             such as  12

Line 8: "%d file" / "%d files"
  form 0     1  1 plik
  form 1  1022  1022 pliki
  form 2    12  12 plików

No problems found.
