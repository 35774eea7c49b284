id,name,contact,date,time,minutes
R-1001,Faisal Al-Zahrani,visitor1001@example.com,2027-02-07,08:00,20
R-1002,Lama Al-Mutairi,visitor1002@example.com,2027-02-07,13:00,30
R-1003,Sara Al-Harbi,visitor1003@example.com,2027-02-08,08:00,20
R-1004,Lama Al-Anazi,visitor1004@example.com,2027-02-08,09:00,30
R-1005,Omar Al-Ghamdi,visitor1005@example.com,2027-02-08,10:30,30
R-1006,Huda Al-Qahtani,visitor1006@example.com,2027-02-08,12:00,20
R-1007,Huda Al-Ghamdi,visitor1007@example.com,2027-02-08,14:00,20
R-1008,Huda Al-Zahrani,visitor1008@example.com,2027-02-09,07:30,30
R-1009,Abdullah Al-Zahrani,visitor1009@example.com,2027-02-09,08:30,30
R-1010,Saad Al-Harbi,visitor1010@example.com,2027-02-09,10:00,30
R-1011,Lama Al-Anazi,visitor1011@example.com,2027-02-09,11:00,30
R-1012,Abdullah Al-Ghamdi,visitor1012@example.com,2027-02-15,08:00,45
R-1013,Huda Al-Harbi,visitor1013@example.com,2027-02-15,09:30,30
R-1014,Noura Al-Zahrani,visitor1014@example.com,2027-02-15,11:00,30
R-1015,Reem Al-Shehri,visitor1015@example.com,2027-02-15,11:00,45
R-1016,Yousef Al-Shehri,visitor1016@example.com,2027-02-15,11:00,45
R-1017,Abdullah Al-Ghamdi,visitor1017@example.com,2027-02-15,12:15,30
R-1018,Huda Al-Otaibi,visitor1018@example.com,2027-02-15,13:30,20
R-1019,Omar Al-Mutairi,visitor1019@example.com,2027-02-24,09:00,30
R-1020,Majed Al-Dosari,visitor1020@example.com,2027-02-24,10:00,30
R-1021,Reem Al-Harbi,visitor1021@example.com,2027-02-24,11:45,45
R-1022,Reem Al-Mutairi,visitor1022@example.com,2027-02-24,14:00,30
R-1023,Abdullah Al-Dosari,visitor1023@example.com,2027-03-08,08:30,45
R-1024,Maha Al-Anazi,visitor1024@example.com,2027-03-08,11:00,30
R-1025,Maha Al-Harbi,visitor1025@example.com,2027-03-09,08:00,20
R-1026,Faisal Al-Zahrani,visitor1026@example.com,2027-03-09,10:30,30
R-1027,Khalid Al-Dosari,visitor1027@example.com,2027-03-09,13:00,30
R-1028,Yousef Al-Mutairi,visitor1028@example.com,2027-03-10,11:00,20
R-1029,Omar Al-Dosari,visitor1029@example.com,2027-03-10,13:30,20
R-1030,Yousef Al-Dosari,visitor1030@example.com,2027-03-11,09:00,20
R-1031,Maha Al-Zahrani,visitor1031@example.com,2027-03-14,08:00,30
R-1032,Fatimah Al-Shehri,visitor1032@example.com,2027-03-14,11:00,20
