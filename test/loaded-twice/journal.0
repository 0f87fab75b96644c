
2184213496 1 

3147596256 15 ÁfÁœğƒØ].€ÂªCA-1HKowalskiNJan, 1851-1919ÁœğƒØ].€ÂªCA-2HKowalskaPZofia, 1856-1931ÁœğƒØ].€ÂªCB-7HKovalskyOJohn, 1880-1944ÁœğƒØ].€ÂªCC-3ENowakPPiotr, 1902-1939ÁœğƒØ].€ÂªCC-4JNowakÃ³wnaQHelena, 1925-1942ÁœğƒØ].€ÂªCD-9JSzymaÅ„skiQIgnacy, 1833-1897

2030739001 275 ÁfÁœğƒØ].€ÂªCA-1HKowalskiNJan, 1851-1919ÁœğƒØ].€ÂªCA-2HKowalskaPZofia, 1856-1931ÁœğƒØ].€ÂªCB-7HKovalskyOJohn, 1880-1944ÁœğƒØ].€ÂªCC-3ENowakPPiotr, 1902-1939ÁœğƒØ].€ÂªCC-4JNowakÃ³wnaQHelena, 1925-1942ÁœğƒØ].€ÂªCD-9JSzymaÅ„skiQIgnacy, 1833-1897

4002919013 =536
