{"inbox":{"permitted":[[{"child":"12f5f27d8d154c40c6c1b15cf751a1c6","year":2027},[{"number":1,"birthday":{"child":"12f5f27d8d154c40c6c1b15cf751a1c6","year":2027},"born":"2019-01-07","first_name":"Kit Marsh","surname_code":"3d9fc4bde7ceef058d65b00186e79c1f","message":"","is_message_withheld":false,"town":"","is_town_withheld":false,"is_checked":false}]],[{"child":"53a20d974e0e72912c5e209dab121009","year":2027},[{"number":2,"birthday":{"child":"53a20d974e0e72912c5e209dab121009","year":2027},"born":"2020-01-07","first_name":"Sam","surname_code":"4ca6f6d5a544bf57c323657ad33aae1a","message":"love from the kellies","is_message_withheld":false,"town":"","is_town_withheld":false,"is_checked":false}]],[{"child":"c8e6f02eec3830d9b0470eac5150ecb0","year":2027},[{"number":3,"birthday":{"child":"c8e6f02eec3830d9b0470eac5150ecb0","year":2027},"born":"2021-01-07","first_name":"Uma","surname_code":"a8b1fc83cb92ad90b731937cf76116ef","message":"love from the muellers","is_message_withheld":false,"town":"","is_town_withheld":false,"is_checked":false}]]],"withdrawn":[],"birthdays":[[1,{"child":"12f5f27d8d154c40c6c1b15cf751a1c6","year":2027}],[2,{"child":"53a20d974e0e72912c5e209dab121009","year":2027}],[3,{"child":"c8e6f02eec3830d9b0470eac5150ecb0","year":2027}]],"surnames":{"everyone":{"sizes":[2,5,6],"codes":["3d9fc4bde7ceef058d65b00186e79c1f","4ca6f6d5a544bf57c323657ad33aae1a","a8b1fc83cb92ad90b731937cf76116ef"]},"by_family":{}},"set_aside":[],"held":[]},"schedule":{"breaks":{},"stages":[]},"drafted":[]}