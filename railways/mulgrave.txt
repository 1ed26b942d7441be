title: Little Mulgrave

                      """"""""""        """"""""""""""
      +------+              +---+       """"""""""""""
@-----+------+-------A------+---+-------------B

farm A: Abbott
farm B: Bonanno
loco Ivy: 10
loco Pip: 3
bins: 30
