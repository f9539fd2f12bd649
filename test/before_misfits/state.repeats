f®%f³€lTlØw™.Kô‘_;èÈíÄ”sÁ»½z4‹ö½Ò‘¥