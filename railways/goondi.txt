title: Goondi Ring

   ^^  ^                      ~~     """"""""""""                    """"""""""
 ^^^^^^^^^                    ~~     """"""""""""                    """"""""""
               +--------+    ~~                        +------+
            +--+--------+----=-----------A-----+-------+------+------B-----+
    % %     |                ~~                |                           |
  % %       |    &  &         ~~~~~~~~~~~~~~   |                  &  &     |
 ▐▌         |  & &&           ~~         ~~~~~ +---=---+        & &&       |
 ▐▌▟█▟█▟█   |                ~~     &        ~~~~~~~~  |                   |
 ████▀███   |               ~~    & &&                 |                   |
 ███ @------+               ~~                         |                   |
     |                      ~~                         |                   |
     +-------+---------+----=------------D-------------+--+-----+----C-----+
 The mill    +---------+ ~~~~        """"""""""""         +-----+  """"""""""""
                     ~~~~            """"""""""""                  """"""""""""

farm A: Amato
farm B: Brennan
farm C: Camuglia
farm D: Doyle

loco Goondi: 13
loco Mena: 11
loco Johnstone: 9
loco Ethel: 7
loco Kidner: 5

bins: 80
