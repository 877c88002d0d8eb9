*         @all
!vendor/  @none
