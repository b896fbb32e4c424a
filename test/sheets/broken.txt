Language  cs
Rule      nplurals=3; plural=n==1 ? 0 : n>=2 && n<=4 ? 1 : 3;
Searched  every count from 0 to 3,000,000
Pattern   no change from 5 on

Among the counts searched
  form 0  chosen for  1
             such as  1
  form 1  chosen for  2-4
             such as  2, 4
  form 2  chosen for  none of them

Line 9: "%d file" / "%d files"
  form 0  1  1 soubor
  form 1  2  (missing)
  form 2  -  %d souborů

3 problems
  - The smallest count that breaks the rule is 0: it gives form 3, but the header only declares forms 0 to 2. It breaks for 2,999,997 of the counts searched.
  - No count from 0 to 3,000,000 chose form 2. A larger count, or the mended rule, might choose it, so this is no reason to delete it.
  - The message on line 9 is missing form 1.
