title: Sandy Creek Tramway

""""""""""""""     ^  ^^            """""""""""""     ~~   """"""""""""""""""""
"""""""""""""    ^^^^^^^^           """"""""""""     ~~           """""""""""""
                           +----+                   ~~
   A------------------+----+----+--------B--------------------C     &  &  &
                      |                     ~~~~~~~~              & &
                      |                  ~~~~                          """"""""
    % %      &  &     |    +---------+  ~~   +-----+                   """"""""
  % %      & &&       +----+---------+-------+-----+------+----------D """"""""
 %                                      ~~                |
 ▐▌                      & &             ~~         & &   |           """""""""
 ▐▌▟█▟█▟█                                ~~               |       """""""""""""
 ████▀███    +--------+        +----+   ~~    +------+    |
 ███ @-------+--------+--------+----+---------+------+----+----------------E
 The mill                               ~~

farm A: Abbott
farm B: Bonanno
farm C: Cassar
farm D: Dhillon
farm E: Etxeberria

loco Nellie: 14
loco Homebush: 12
loco Perth: 9
loco Tully: 7
loco Wattle: 5

bins: 80
