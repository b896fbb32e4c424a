Language  fr
Rule      nplurals=2; plural=n > 1;
Searched  every count from 0 to 3,000,000
Pattern   no change from 2 on

Among the counts searched
  form 0  chosen for  0-1
             such as  0, 1
  form 1  chosen for  every count
             but not  0-1
             such as  2

Line 8: "%d page was added" / "%d pages were added"
  form 0  0  Une page a été ajoutée
          1  Une page a été ajoutée
  form 1  2  2 pages ont été ajoutées

Line 13: "%d file in %s" / "%d files in %s"
  form 0  0  0 fichier
          1  1 fichier
  form 1  2  %s : %d fichiers

Line 18: "bit" / "bits"
  form 0  0  bit
          1  bit
  form 1  2  %u bits

Left out: 1 message with no problems.

4 problems
  - Form 0 of the message on line 8 leaves out the count, so it reads the same for 0 and 1.
  - Form 0 of the message on line 13 leaves out %s.
  - Form 1 of the message on line 13 has %s where the original has %d.
  - Form 1 of the message on line 18 has %u, which the original doesn't.
