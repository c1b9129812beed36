{"current":12,"campaign":[{"cut":["A","B","C","D"],"cursor":0,"screened":["B","C","D","A"],"screenings":1,"hints":0,"has_been_won":true},{"cut":["B","C","A","D"],"cursor":2,"screenings":0,"hints":0,"has_been_won":false},{"cut":["A","B","C","D","E"],"cursor":0,"screenings":0,"hints":2,"has_been_won":false},{"cut":["A","B","C","D","E"],"cursor":0,"screenings":0,"hints":0,"has_been_won":false},{"cut":["A","B","C","D","E","F"],"cursor":0,"screenings":0,"hints":0,"has_been_won":false},{"cut":["A","B","C","D","E"],"cursor":0,"screenings":0,"hints":0,"has_been_won":false},{"cut":["A","B","C","D","E"],"cursor":0,"screenings":0,"hints":0,"has_been_won":false},{"cut":["A","B","C","D","E","F"],"cursor":0,"screenings":0,"hints":0,"has_been_won":false},{"cut":["A","B","C","D","E","F"],"cursor":0,"screenings":0,"hints":0,"has_been_won":false},{"cut":["A","B","C","D","E","F"],"cursor":0,"screenings":0,"hints":0,"has_been_won":false},{"cut":["A","B","C","D","E","F","G"],"cursor":0,"screenings":0,"hints":0,"has_been_won":false},{"cut":["A","B","C","D","E","F","G"],"cursor":0,"screenings":0,"hints":0,"has_been_won":false}],"random":[{"recipe":{"brief":3,"shots":["roses_bloom","goat_petal","roses_mud","roses_puddle","gnome","mayor_shears","roses_growing"],"audience":["eli","hal","max"],"answer":["C","D","B","G","E","A","F"]},"progress":{"cut":["B","A","C","D","E","F","G"],"cursor":0,"screenings":0,"hints":1,"has_been_won":false}}]}