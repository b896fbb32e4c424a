Language  ru
Rule      nplurals=3; plural=n%10==1 && n%100!=11 ? 0 : n%10>=2 && n%10<=4 && (n%100<10 || n%100>=20) ? 1 : 2;
Searched  every count from 0 to 3,000,000
Pattern   repeats every 100 counts from 0 on

Among the counts searched
  form 0  chosen for  counts ending in 1
             but not  counts ending in 11
             such as  1, 21
  form 1  chosen for  counts ending in 2-4
             but not  counts ending in 12-14
             such as  2, 4, 22, 24
  form 2  chosen for  counts ending in 0, 5-9
             and for  counts ending in 11-14
             such as  0, 5, 11, 12, 14, 20, 25, 30, 111, 112

Line 8: "%d file" / "%d files"
  form 0    1  1 файл
           21  21 файл
  form 1    2  2 файла
            4  4 файла
           22  22 файла
           24  24 файла
  form 2    0  0 файлов
            5  5 файлов
           11  11 файлов
           12  12 файлов
           14  14 файлов
           20  20 файлов
           25  25 файлов
           30  30 файлов
          111  111 файлов
          112  112 файлов

No problems found.
