Setup sheet: Main line
11:00 am to 2:00 pm · 420 students
Allergen drip. The spoon from Peanut tofu (1B) carries soy and peanut over Jasmine rice (1A).
Allergen drip. The spoon from Garlic shrimp (3C) carries milk and crustacean over Broccoli (3A).
Allergen drip. The spoon from Garlic shrimp (3C) carries milk and crustacean over Carrots (3B).
Allergen drip. The spoon from Meatballs (4B) carries egg and wheat / gluten over Roast chicken (4A).
Allergen drip. The spoon from Feta (5B) carries milk over Tomatoes (5A).
Past holding time. Carrots (3B) would outstay its 2 h limit. Discard it at 1:00 pm.
Pans to pull
Each refill goes out in a clean pan.
Item To open Refills Total
Full pan, 4 in 1 2 3
Two-thirds pan, 4 in 1 3 4
Half pan, 4 in 2 5 7
Half-long pan, 4 in 2 7 9
Third pan, 4 in 2 4 6
Third pan, 6 in 1 1 2
Sixth pan, 4 in 2 6 8
Support bar, 12 in 4 0 4
Support bar, 20 in 1 0 1
Serving spoon 11 0 11
Refill times: Main line, 11:00 am to 2:00 pm
These are estimates, so time each pan from when it goes out. Discard hot food after 2 h and cold food after 3 h, and clear the counter at closing.
Time Pan Old pan Fill with New pan serves
11:49 am 4A Roast chicken Empty 32 portions 32 portions
11:51 am 5A Tomatoes Empty 25 portions 25 portions
11:54 am 4B Meatballs Empty 32 portions 32 portions
11:56 am 1A Jasmine rice Empty 48 portions 48 portions
11:57 am 5C Mixed greens Empty 44 portions 44 portions
12:02 pm 3C Garlic shrimp Empty 29 portions 29 portions
12:03 pm 2A Mac and cheese Empty 67 portions 67 portions
12:05 pm 3A Broccoli Empty 39 portions 39 portions
12:09 pm 1B Peanut tofu Empty 38 portions 38 portions
12:11 pm 4A Roast chicken Empty 32 portions 32 portions
12:14 pm 5A Tomatoes Empty 25 portions 25 portions
12:15 pm 5B Feta Empty 51 portions 51 portions
12:21 pm 4B Meatballs Empty 32 portions 32 portions
12:23 pm 1A Jasmine rice Empty 48 portions 48 portions
12:26 pm 5C Mixed greens Empty 44 portions 44 portions
12:30 pm 4A Roast chicken Empty 32 portions 32 portions
12:36 pm 3C Garlic shrimp Empty 29 portions 26 portions
12:38 pm 2A Mac and cheese Empty 67 portions 55 portions
12:39 pm 5A Tomatoes Empty 25 portions 25 portions
12:43 pm 3A Broccoli Empty 39 portions 27 portions
12:54 pm 4B Meatballs Empty 32 portions 21 portions
12:56 pm 1B Peanut tofu Empty 38 portions 16 portions
1:00 pm 3B Carrots Discard about 16 58 portions 8 portions
1:04 pm 1A Jasmine rice Empty 48 portions 24 portions
1:07 pm 4A Roast chicken Empty 32 portions 19 portions
1:14 pm 5C Mixed greens Empty 44 portions 15 portions
1:32 pm 5A Tomatoes Empty 25 portions 5 portions
1:40 pm 5B Feta Empty 51 portions 3 portions
Cook's list: Main line, 11:00 am to 2:00 pm
Dish To make Served Left over
Jasmine rice 192 168 24
Peanut tofu 114 92 22
Mac and cheese 201 189 12
Broccoli 117 105 12
Carrots 116 50 66
Garlic shrimp 87 84 3
Roast chicken 160 147 13
Meatballs 128 117 11
Tomatoes 125 105 20
Feta 153 105 48
Mixed greens 176 147 29
Total 1,569 1,309 260
Start Ready Dish Portions Quarts Pans
10:30 am 11:00 am Jasmine rice 48 6.0 48 for 1A at 11:00 am
10:30 am 11:00 am Peanut tofu 38 6.0 38 for 1B at 11:00 am
10:30 am 11:00 am Mac and cheese 67 12.6 67 for 2A at 11:00 am
10:30 am 11:00 am Broccoli 39 3.7 39 for 3A at 11:00 am
10:30 am 11:00 am Carrots 58 5.5 58 for 3B at 11:00 am
10:30 am 11:00 am Garlic shrimp 29 3.7 29 for 3C at 11:00 am
10:30 am 11:00 am Roast chicken 32 5.0 32 for 4A at 11:00 am
10:30 am 11:00 am Meatballs 32 5.0 32 for 4B at 11:00 am
10:45 am 11:00 am Tomatoes 125 7.9 25 for 5A at 11:00 am 25 for 5A at 11:51 am 25 for 5A at 12:14 pm 25 for 5A at 12:39 pm 25 for 5A at 1:32 pm
10:45 am 11:00 am Feta 153 4.8 51 for 5B at 11:00 am 51 for 5B at 12:15 pm 51 for 5B at 1:40 pm
10:45 am 11:00 am Mixed greens 176 33.0 44 for 5C at 11:00 am 44 for 5C at 11:57 am 44 for 5C at 12:26 pm 44 for 5C at 1:14 pm
11:19 am 11:49 am Roast chicken 64 10.0 32 for 4A at 11:49 am 32 for 4A at 12:11 pm
11:24 am 11:54 am Meatballs 64 10.0 32 for 4B at 11:54 am 32 for 4B at 12:21 pm
11:26 am 11:56 am Jasmine rice 96 12.0 48 for 1A at 11:56 am 48 for 1A at 12:23 pm
11:32 am 12:02 pm Garlic shrimp 29 3.7 29 for 3C at 12:02 pm
11:33 am 12:03 pm Mac and cheese 67 12.6 67 for 2A at 12:03 pm
11:35 am 12:05 pm Broccoli 39 3.7 39 for 3A at 12:05 pm
11:39 am 12:09 pm Peanut tofu 38 6.0 38 for 1B at 12:09 pm
12:00 pm 12:30 pm Roast chicken 32 5.0 32 for 4A at 12:30 pm
12:06 pm 12:36 pm Garlic shrimp 29 3.7 29 for 3C at 12:36 pm
12:08 pm 12:38 pm Mac and cheese 67 12.6 67 for 2A at 12:38 pm
12:13 pm 12:43 pm Broccoli 39 3.7 39 for 3A at 12:43 pm
12:24 pm 12:54 pm Meatballs 32 5.0 32 for 4B at 12:54 pm
12:26 pm 12:56 pm Peanut tofu 38 6.0 38 for 1B at 12:56 pm
12:30 pm 1:00 pm Carrots 58 5.5 58 for 3B at 1:00 pm
12:34 pm 1:04 pm Jasmine rice 48 6.0 48 for 1A at 1:04 pm
12:37 pm 1:07 pm Roast chicken 32 5.0 32 for 4A at 1:07 pm
Setup sheet: Salad bar
11:00 am to 3:00 pm · 300 students
Allergen drip. The spoon from Feta (2A) carries milk over Olives (2B).
Allergen drip. The spoon from Walnuts (2C) carries tree nut over Olives (2B).
Allergen drip. The spoon from Tuna salad (3A) carries egg and fish over Hummus (3B).
Allergen drip. The spoon from Hummus (3B) carries sesame over Tuna salad (3A).
Past holding time. Beets (2E) would outstay its 3 h limit. Discard it at 2:00 pm.
Pans to pull
Each refill goes out in a clean pan.
Item To open Refills Total
Full pan, 4 in 1 1 2
Half pan, 4 in 1 2 3
Third pan, 2½ in 2 3 5
Quarter pan, 2½ in 2 4 6
Ninth pan, 4 in 3 4 7
Support bar, 12 in 3 0 3
Serving spoon 9 0 9
Refill times: Salad bar, 11:00 am to 3:00 pm
These are estimates, so time each pan from when it goes out. Discard hot food after 2 h and cold food after 3 h, and clear the counter at closing.
Time Pan Old pan Fill with New pan serves
12:16 pm 3A Tuna salad Empty 17 portions 17 portions
12:21 pm 3C Melon Empty 48 portions 48 portions
12:25 pm 2A Feta Empty 31 portions 31 portions
12:25 pm 3B Hummus Empty 25 portions 25 portions
12:57 pm 2D Tomatoes Empty 37 portions 37 portions
1:36 pm 1A Mixed greens Empty 67 portions 38 portions
1:42 pm 2B Olives Empty 31 portions 14 portions
1:42 pm 2C Walnuts Empty 31 portions 14 portions
1:50 pm 3A Tuna salad Empty 17 portions 11 portions
1:55 pm 3C Melon Empty 48 portions 24 portions
1:58 pm 2A Feta Empty 31 portions 13 portions
1:59 pm 3B Hummus Empty 25 portions 10 portions
2:00 pm 2E Beets Discard about 7 37 portions 6 portions
2:48 pm 2D Tomatoes Empty 37 portions 1 portion
Cook's list: Salad bar, 11:00 am to 3:00 pm
Dish To make Served Left over
Mixed greens 134 105 29
Feta 93 75 18
Olives 62 45 17
Walnuts 62 45 17
Tomatoes 111 75 36
Beets 74 36 38
Tuna salad 51 45 6
Hummus 75 60 15
Melon 144 120 24
Total 806 606 200
Start Ready Dish Portions Quarts Pans
10:45 am 11:00 am Mixed greens 134 25.2 67 for 1A at 11:00 am 67 for 1A at 1:36 pm
10:45 am 11:00 am Feta 93 3.0 31 for 2A at 11:00 am 31 for 2A at 12:25 pm 31 for 2A at 1:58 pm
10:45 am 11:00 am Olives 62 2.0 31 for 2B at 11:00 am 31 for 2B at 1:42 pm
10:45 am 11:00 am Walnuts 62 2.0 31 for 2C at 11:00 am 31 for 2C at 1:42 pm
10:45 am 11:00 am Tomatoes 111 7.0 37 for 2D at 11:00 am 37 for 2D at 12:57 pm 37 for 2D at 2:48 pm
10:45 am 11:00 am Beets 74 4.7 37 for 2E at 11:00 am 37 for 2E at 2:00 pm
10:45 am 11:00 am Tuna salad 51 4.8 17 for 3A at 11:00 am 17 for 3A at 12:16 pm 17 for 3A at 1:50 pm
10:45 am 11:00 am Hummus 75 4.7 25 for 3B at 11:00 am 25 for 3B at 12:25 pm 25 for 3B at 1:59 pm
10:45 am 11:00 am Melon 144 18.0 48 for 3C at 11:00 am 48 for 3C at 12:21 pm 48 for 3C at 1:55 pm
Setup sheet: Taco night
5:00 pm to 8:00 pm · 360 students
Allergen drip. The spoon from Queso (2B) carries milk over Salsa (3A).
Allergen drip. The spoon from Queso (2B) carries milk over Guacamole (3C).
Diet drip. Taco beef (1A) isn't vegan, and its spoon passes over Black beans (2A).
Pans to pull
Each refill goes out in a clean pan.
Item To open Refills Total
Half pan, 2½ in 1 3 4
Half pan, 4 in 2 6 8
Half-long pan, 2½ in 1 3 4
Half-long pan, 4 in 1 2 3
Quarter pan, 2½ in 1 3 4
Quarter pan, 4 in 1 4 5
Full cover 1 0 1
Support bar, 12 in 2 0 2
Support bar, 20 in 1 0 1
Serving spoon 7 0 7
Refill times: Taco night, 5:00 pm to 8:00 pm
These are estimates, so time each pan from when it goes out. Discard hot food after 2 h and cold food after 3 h, and clear the counter at closing.
Time Pan Old pan Fill with New pan serves
5:22 pm 1A Taco beef Empty 48 portions 48 portions
5:22 pm 3A Salsa Empty 43 portions 43 portions
5:24 pm 3B Cheddar Empty 51 portions 51 portions
5:28 pm 3C Guacamole Empty 61 portions 61 portions
5:30 pm 2B Queso Empty 53 portions 53 portions
5:31 pm 1B Jasmine rice Empty 48 portions 48 portions
5:31 pm 2A Black beans Empty 54 portions 54 portions
5:44 pm 1A Taco beef Empty 48 portions 48 portions
5:44 pm 3A Salsa Empty 43 portions 43 portions
5:48 pm 3B Cheddar Empty 51 portions 51 portions
6:02 pm 3C Guacamole Empty 61 portions 61 portions
6:08 pm 2B Queso Empty 53 portions 53 portions
6:10 pm 1B Jasmine rice Empty 48 portions 48 portions
6:10 pm 2A Black beans Empty 54 portions 54 portions
6:19 pm 3A Salsa Empty 43 portions 43 portions
6:21 pm 1A Taco beef Empty 48 portions 48 portions
6:29 pm 3B Cheddar Empty 51 portions 45 portions
7:11 pm 3C Guacamole Empty 61 portions 15 portions
7:28 pm 3A Salsa Empty 43 portions 8 portions
7:39 pm 1A Taco beef Empty 48 portions 6 portions
7:47 pm 2B Queso Empty 53 portions 3 portions
Cook's list: Taco night, 5:00 pm to 8:00 pm
Dish To make Served Left over
Taco beef 240 198 42
Jasmine rice 144 144 0
Black beans 162 162 0
Queso 212 162 50
Salsa 215 180 35
Cheddar 204 198 6
Guacamole 244 198 46
Total 1,421 1,242 179
Start Ready Dish Portions Quarts Pans
4:30 pm 5:00 pm Taco beef 96 12.0 48 for 1A at 5:00 pm 48 for 1A at 5:22 pm
4:30 pm 5:00 pm Jasmine rice 48 6.0 48 for 1B at 5:00 pm
4:30 pm 5:00 pm Black beans 54 5.1 54 for 2A at 5:00 pm
4:30 pm 5:00 pm Queso 106 6.7 53 for 2B at 5:00 pm 53 for 2B at 5:30 pm
4:45 pm 5:00 pm Salsa 215 13.5 43 for 3A at 5:00 pm 43 for 3A at 5:22 pm 43 for 3A at 5:44 pm 43 for 3A at 6:19 pm 43 for 3A at 7:28 pm
4:45 pm 5:00 pm Cheddar 204 6.4 51 for 3B at 5:00 pm 51 for 3B at 5:24 pm 51 for 3B at 5:48 pm 51 for 3B at 6:29 pm
4:45 pm 5:00 pm Guacamole 244 15.3 61 for 3C at 5:00 pm 61 for 3C at 5:28 pm 61 for 3C at 6:02 pm 61 for 3C at 7:11 pm
5:01 pm 5:31 pm Jasmine rice 48 6.0 48 for 1B at 5:31 pm
5:01 pm 5:31 pm Black beans 54 5.1 54 for 2A at 5:31 pm
5:14 pm 5:44 pm Taco beef 48 6.0 48 for 1A at 5:44 pm
5:38 pm 6:08 pm Queso 53 3.4 53 for 2B at 6:08 pm
5:40 pm 6:10 pm Jasmine rice 48 6.0 48 for 1B at 6:10 pm
5:40 pm 6:10 pm Black beans 54 5.1 54 for 2A at 6:10 pm
5:51 pm 6:21 pm Taco beef 48 6.0 48 for 1A at 6:21 pm
7:09 pm 7:39 pm Taco beef 48 6.0 48 for 1A at 7:39 pm
7:17 pm 7:47 pm Queso 53 3.4 53 for 2B at 7:47 pm
Setup sheet: Breakfast
7:00 am to 10:00 am · 240 students
Pans to pull
Each refill goes out in a clean pan.
Item To open Refills Total
Full cover 4 0 4
Refill times: Breakfast, 7:00 am to 10:00 am
These are estimates, so time each pan from when it goes out. Discard hot food after 2 h and cold food after 3 h, and clear the counter at closing.
Time Pan Old pan Fill with New pan serves
Cook's list: Breakfast, 7:00 am to 10:00 am
There's nothing to make.
