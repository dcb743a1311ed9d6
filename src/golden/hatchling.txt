                .......
           .--''  \    ''--.
        .-'        \     |  '-
       /   '-   4  \  3  |    '\
     /       '-     \   |  2 .- \
    /      5   '-   ... |  .-    \
   /'---..       .-'###'- -   1  .|
   /      '''---/#########\.---''#|
  |     6      |##################|
  |         ..-|#################/
  |  ..---''    \###############/
  |''           -\.###########.'
  |      7    -':::--......--'           .
   \        -':::::::::::::::     .-'''''
   \~~~   .'::::::::::::::::::.--'
    \~~~.':::::::::::::::::::::     .-------'
      \'::::::::::::::::::(O):::---'
       -.::::::::::::::::::::::::     .----....
         -.:::::::::::::::::::::::''''
           '-.::::::::::::::::::::::.  ..--..
              '-..:::::::::::::::::::''      '---
                  ''---........----''
