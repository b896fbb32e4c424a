Language  fr
Rule      nplurals=3; plural=n==0 || n==1 ? 0 : n%1000000==0 ? 1 : 2;
Searched  every count from 0 to 3,000,000
Pattern   repeats every 1,000,000 counts from 2 on

Among the counts searched
  form 0  chosen for  0-1
             such as  0, 1
  form 1  chosen for  counts ending in 000000
             but not  0
             such as  1000000, 2000000
  form 2  chosen for  every count
             but not  counts ending in 000000
             but not  1
             such as  2, 999999, 1000001, 1999999

Line 8: "%d file" / "%d files"
  form 0        0  0 fichier
                1  1 fichier
  form 1  1000000  1000000 de fichiers
          2000000  2000000 de fichiers
  form 2        2  2 fichiers
           999999  999999 fichiers
          1000001  1000001 fichiers
          1999999  1999999 fichiers

No problems found.
