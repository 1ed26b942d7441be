title: Sandy Creek Tramway

""""""""""""     ^  ^^           """""""""""     ~~   &  &       """"""""""""""
"""""""""""    ^^^^^^^^  ^        """"""""""    ~~   & &&  &      """""""""""""
                                                ~~
   A--------------+-----+----+----------B-----------+-------+--------------C
                  +-----+    |                 ~~   +-------+
                             |  & &             ~~      &              """"""""
    % %                      |                  ~~                     """"""""
  % %             &  &       +---+---------+------------------------D  """"""""
 %              & &&         |   +---------+  ~~
 ▐▌                          |                ~~    """""""""""     """""""""""
 ▐▌▟█▟█▟█                    |                 ~~    """"""""""    """"""""""""
 ████▀███   +------------+   |      +-----+    ~~
 ███ @------+------------+---+------+-----+----------------E---------------F
 The mill                                       ~~

farm A: Abbott
farm B: Bonanno
farm C: Cassar
farm D: Dhillon
farm E: Etxeberria
farm F: Finlay

loco Nellie: 14
loco Homebush: 12
loco Perth: 9
loco Tully: 7
loco Wattle: 5

bins: 120
