##gff-version 3
chromosome	.	gene	151	950	.	+	.	ID=gene1;Name=dnaA
chromosome	.	gene	1111	1730	.	+	.	ID=gene2;Name=tnpA
chromosome	.	gene	1981	2540	.	+	.	ID=gene3;Name=arsR
chromosome	.	gene	2631	3330	.	+	.	ID=gene4;Name=arsB
chromosome	.	gene	3631	4386	.	-	.	ID=gene5;Name=sdrC
chromosome	.	gene	4867	5486	.	-	.	ID=gene6;Name=tnpA
chromosome	.	gene	5627	6326	.	-	.	ID=gene7;Name=gyrB
plasmid	.	gene	101	600	.	+	.	ID=gene8;Name=repA
plasmid	.	gene	1151	1850	.	-	.	ID=gene9;Name=arsB
plasmid	.	gene	1941	2500	.	-	.	ID=gene10;Name=arsR
plasmid	.	gene	2641	3260	.	+	.	ID=gene11;Name=tnpA
