Evening Study - for Sam, week 12
Drop D tuning, capo 2nd fret
Time: 3/4

[Intro]
    D                 G                   A
    q    e  e  q      q.     e   e e      h.
e||-2-------------||:-3----------------|--0----------:|| x3
B||-3----3--------||:-0------3---------|--2----------:||
G||-2-------2-----||:-0----------4/7---|--2----------:||
D||-0----------0--||:------------------|--2----------:||
A||---------------||:------------------|--0----------:||
D||-0-------------||:-5----------------|-------------:||
    Eve-ning  falls   o-    ver  the      hill

Solo. Nobody wrote the rhythm down, so listen to the recording a few times before you try it.
e|-10-12-14-|-1214--10----|-------------|
B|-10-------|-------------|-12b14r12-10~|   let ring
G|--9-------|-------------|-------------|
D|----------|-------------|-------------|
A|----------|-------------|-------------|
D|----------|-------------|-------------|
