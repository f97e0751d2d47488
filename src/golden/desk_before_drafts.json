{"inbox":{"permitted":[[{"child":"37e9a1861dd2028c792b7db153068530","year":2027},[{"number":1,"birthday":{"child":"37e9a1861dd2028c792b7db153068530","year":2027},"born":"2022-01-08","first_name":"Mia","surname_code":"9706987d633e05a0d2931c21108b37e8","message":"","is_message_withheld":false,"is_checked":false}]]],"withdrawn":[],"birthdays":[[1,{"child":"37e9a1861dd2028c792b7db153068530","year":2027}]],"surnames":{"everyone":{"sizes":[5],"codes":["9706987d633e05a0d2931c21108b37e8"]},"by_family":{}},"set_aside":[],"held":[]},"schedule":{"breaks":{"2027-01-07 08:00":{"seconds":15,"greetings":[],"is_logged":false},"2027-01-08 08:00":{"seconds":15,"greetings":[{"birthdays":[{"child":"37e9a1861dd2028c792b7db153068530","year":2027}],"has_messages":true,"priority":"ordinary"}],"is_logged":false}},"stages":[[{"child":"37e9a1861dd2028c792b7db153068530","year":2027},{"scripted":{"start":"2027-01-08 08:00","number":1}}]]}}