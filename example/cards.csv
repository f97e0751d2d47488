card,first_name,surname,born,permission,family,message,other_names
1,Mia,Jones,2022-01-07,yes,F1,Love from Mum and Auntie Jo,Jo
2,Leo,Jones,2022-01-07,yes,F1,Love from Mum and Auntie Jo,Jo
3,Ada,Okafor,2023-01-07,yes,,"Have a roaring day, our little dinosaur!",
4,Sam,Patel,2021-01-07,,,,
5,MIA,Jones,2022-01-07,yes,,,
6,Ivy,Chen,2020-01-08,yes,,Love from Granny Chen,
