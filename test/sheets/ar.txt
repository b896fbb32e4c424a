Language  ar
Rule      nplurals=6; plural=n==0 ? 0 : n==1 ? 1 : n==2 ? 2 : n%100>=3 && n%100<=10 ? 3 : n%100>=11 ? 4 : 5;
Searched  every count from 0 to 3,000,000
Pattern   repeats every 100 counts from 3 on

Among the counts searched
  form 0  chosen for  0
             such as  0
  form 1  chosen for  1
             such as  1
  form 2  chosen for  2
             such as  2
  form 3  chosen for  counts ending in 03-10
             such as  3, 10, 103, 110
  form 4  chosen for  every count
             but not  counts ending in 00-10
             such as  11, 99, 111, 199
  form 5  chosen for  counts ending in 00-02
             but not  0-2
             such as  100, 102, 200, 202

Line 8: "%d file" / "%d files"
  form 0    0  لا ملفات
  form 1    1  ملف واحد
  form 2    2  ملفان
  form 3    3  3 ملفات
           10  10 ملفات
          103  103 ملفات
          110  110 ملفات
  form 4   11  11 ملفًا
           99  99 ملفًا
          111  111 ملفًا
          199  199 ملفًا
  form 5  100  100 ملف
          102  102 ملف
          200  200 ملف
          202  202 ملف

No problems found.
