P5 160 160 127
******************************************************************************************************************************************************************************************************************************************************************************************************************************************************************************************************************************************************************************************************************************************************************************************************************************************************************************************************************************************************************************************************************************************************************************************************************************************************************************************************************************************************************************************************************************************************************************************************************************************************************************7BIMMIB7**********************************************************************************************************************************************7IMMMMMMMMI7*******************************************************************************************************************************************>MMMMMMMMMMMM>*************************************7BIMMIB7*************************************************************7BIMMIB7***********************>MMMMMMMMMMMMMM>**********************************7IMMMMMMMMI7*********************************************************7IMMMMMMMMI7********************7MMMMMMMMMMMMMMMM7********************************>MMMMMMMMMMMM>*******************************************************>MMMMMMMMMMMM>*******************IMMMMMMMMMMMMMMMMI*******************************>MMMMMMMMMMMMMM>*****************************************************>MMMMMMMMMMMMMM>*****************7MMMMMMMMMMMMMMMMMM7*****************************7MMMMMMMMMMMMMMMM7***************************************************7MMMMMMMMMMMMMMMM7****************BMMMMMMMMMMMMMMMMMMB*****************************IMMMMMMMMMMMMMMMMI***************************************************IMMMMMMMMMMMMMMMMI****************IMMMMMMMMMMMMMMMMMMI****************************7MMMMMMMMMMMMMMMMMM7*************************************************7MMMMMMMMMMMMMMMMMM7***************MMMMMMMMMMMMMMMMMMMM****************************BMMMMMMMMMMMMMMMMMMB*************************************************BMMMMMMMMMMMMMMMMMMB***************MMMMMMMMMMMMMMMMMMMM****************************IMMMMMMMMMMMMMMMMMMI*************************************************IMMMMMMMMMMMMMMMMMMI***************IMMMMMMMMMMMMMMMMMMI****************************MMMMMMMMMMMMMMMMMMMM*************************************************MMMMMMMMMMMMMMMMMMMM***************BMMMMMMMMMMMMMMMMMMB****************************MMMMMMMMMMMMMMMMMMMM*************************************************MMMMMMMMMMMMMMMMMMMM***************7MMMMMMMMMMMMMMMMMM7****************************IMMMMMMMMMMMMMMMMMMI*************************************************IMMMMMMMMMMMMMMMMMMI****************IMMMMMMMMMMMMMMMMI*****************************BMMMMMMMMMMMMMMMMMMB*************************************************BMMMMMMMMMMMMMMMMMMB****************7MMMMMMMMMMMMMMMM7*****************************7MMMMMMMMMMMMMMMMMM7*************************************************7MMMMMMMMMMMMMMMMMM7*****************>MMMMMMMMMMMMMM>*******************************IMMMMMMMMMMMMMMMMI***************************************************IMMMMMMMMMMMMMMMMI*******************>MMMMMMMMMMMM>********************************7MMMMMMMMMMMMMMMM7***************************************************7MMMMMMMMMMMMMMMM7********************7IMMMMMMMMI7**********************************>MMMMMMMMMMMMMM>*****************************************************>MMMMMMMMMMMMMM>***********************7BIMMIB7*************************************>MMMMMMMMMMMM>*******************************************************>MMMMMMMMMMMM>**********************************************************************7IMMMMMMMMI7*********************************************************7IMMMMMMMMI7*************************************************************************7BIMMIB7*************************************************************7BIMMIB7*********************************************************************************************************************************************************************************************************************************************************************************************************************************************************************************************************************************************************************************************************************************************************************************************************************************************************************************************************************************************************************************************************************************************************************************************************************************************************************************************************************************************************************************************************************************************************************************************************************************************************************************************************************************************************************************************************************************************************************************************************************************************************************************************************************************************************************************************************************************************************************************************************************************************************************************************************************************************************************************************************************************************************************************************************************************************************************************************************************************************************************************************************************************************************************************************************************************************************************************************************************************************************************************************************************************************************************************************************************************************************************************************************************************************************************************************************************************************************7BIMMIB7**********************************************************************************************************************************************7IMMMMMMMMI7*******************************************************************************************************************************************>MMMMMMMMMMMM>*****************************************************************************************************************************************>MMMMMMMMMMMMMM>***************************************************************************************************************************************7MMMMMMMMMMMMMMMM7**************************************************************************************************************************************IMMMMMMMMMMMMMMMMI*************************************************************************************************************************************7MMMMMMMMMMMMMMMMMM7************************************************************************************************************************************BMMMMMMMMMMMMMMMMMMB************************************************************************************************************************************IMMMMMMMMMMMMMMMMMMI************************************************************************************************************************************MMMMMMMMMMMMMMMMMMMM************************************************************************************************************************************MMMMMMMMMMMMMMMMMMMM************************************************************************************************************************************IMMMMMMMMMMMMMMMMMMI************************************************************************************************************************************BMMMMMMMMMMMMMMMMMMB**************************************************************7BIMMIB7**************************************************************7MMMMMMMMMMMMMMMMMM7************************************************************7IMMMMMMMMI7*************************************************************IMMMMMMMMMMMMMMMMI************************************************************>MMMMMMMMMMMM>************************************************************7MMMMMMMMMMMMMMMM7***********************************************************>MMMMMMMMMMMMMM>************************************************************>MMMMMMMMMMMMMM>***********************************************************7MMMMMMMMMMMMMMMM7************************************************************>MMMMMMMMMMMM>************************************************************IMMMMMMMMMMMMMMMMI*************************************************************7IMMMMMMMMI7************************************************************7MMMMMMMMMMMMMMMMMM7**************************************************************7BIMMIB7**************************************************************BMMMMMMMMMMMMMMMMMMB************************************************************************************************************************************IMMMMMMMMMMMMMMMMMMI************************************************************************************************************************************MMMMMMMMMMMMMMMMMMMM************************************************************************************************************************************MMMMMMMMMMMMMMMMMMMM************************************************************************************************************************************IMMMMMMMMMMMMMMMMMMI************************************************************************************************************************************BMMMMMMMMMMMMMMMMMMB************************************************************************************************************************************7MMMMMMMMMMMMMMMMMM7*************************************************************************************************************************************IMMMMMMMMMMMMMMMMI**************************************************************************************************************************************7MMMMMMMMMMMMMMMM7***************************************************************************************************************************************>MMMMMMMMMMMMMM>*****************************************************************************************************************************************>MMMMMMMMMMMM>*******************************************************************************************************************************************7IMMMMMMMMI7**********************************************************************************************************************************************7BIMMIB7**************************************************************************************************************************************************************************************************************************************************************************************************************************************************************************************************************************************************************************************************************************************************************************************************************************************************************7BIMMIB7**********************************************************************************************************************************************7IMMMMMMMMI7*******************************************************************************************************************************************>MMMMMMMMMMMM>***************************************************************7BIMMIB7******************************************************************>MMMMMMMMMMMMMM>************************************************************7IMMMMMMMMI7***************************************************************7MMMMMMMMMMMMMMMM7**********************************************************>MMMMMMMMMMMM>**************************************************************IMMMMMMMMMMMMMMMMI*********************************************************>MMMMMMMMMMMMMM>************************************************************7MMMMMMMMMMMMMMMMMM7*******************************************************7MMMMMMMMMMMMMMMM7***********************************************************BMMMMMMMMMMMMMMMMMMB*******************************************************IMMMMMMMMMMMMMMMMI***********************************************************IMMMMMMMMMMMMMMMMMMI******************************************************7MMMMMMMMMMMMMMMMMM7**********************************************************MMMMMMMMMMMMMMMMMMMM******************************************************BMMMMMMMMMMMMMMMMMMB**********************************************************MMMMMMMMMMMMMMMMMMMM******************************************************IMMMMMMMMMMMMMMMMMMI**********************************************************IMMMMMMMMMMMMMMMMMMI******************************************************MMMMMMMMMMMMMMMMMMMM**********************************************************BMMMMMMMMMMMMMMMMMMB******************************************************MMMMMMMMMMMMMMMMMMMM**********************************************************7MMMMMMMMMMMMMMMMMM7******************************************************IMMMMMMMMMMMMMMMMMMI***********************************************************IMMMMMMMMMMMMMMMMI*******************************************************BMMMMMMMMMMMMMMMMMMB***********************************************************7MMMMMMMMMMMMMMMM7*******************************************************7MMMMMMMMMMMMMMMMMM7************************************************************>MMMMMMMMMMMMMM>*********************************************************IMMMMMMMMMMMMMMMMI**************************************************************>MMMMMMMMMMMM>**********************************************************7MMMMMMMMMMMMMMMM7***************************************************************7IMMMMMMMMI7************************************************************>MMMMMMMMMMMMMM>******************************************************************7BIMMIB7***************************************************************>MMMMMMMMMMMM>*******************************************************************************************************************************************7IMMMMMMMMI7**********************************************************************************************************************************************7BIMMIB7*******************************************************************************************************************************************************************************************************************************************************************************************************************************************************************************************************************************************************************************************************************************************************************************************************************************************************************************************************************************************************************************************************************************************************************************************************************************************************************************************************************************************************************************************************************************************************************************************************************************************************************************************************************************************************************************************************************************************************************************************************************************************************************************************************************************************************************************************************************************************************************************************************************************************************************************************************************************************************************************************************************************************************************************************************************************************************************************************************************************************************************************************************************************************************************************************************************************************************************************************************************************************************************************************************************************************************************************************************************************************************************************************************************************************************************************************************************************************************7BIMMIB7**********************************************************************************************************************************************7IMMMMMMMMI7*******************************************************************************************************************************************>MMMMMMMMMMMM>*****************************************************************************************************************************************>MMMMMMMMMMMMMM>***************************************************************************************************************************************7MMMMMMMMMMMMMMMM7**************************************************************************************************************************************IMMMMMMMMMMMMMMMMI*************************************************************************************************************************************7MMMMMMMMMMMMMMMMMM7************************************************************************************************************************************BMMMMMMMMMMMMMMMMMMB************************************************************************************************************************************IMMMMMMMMMMMMMMMMMMI************************************************************************************************************************************MMMMMMMMMMMMMMMMMMMM************************************************************************************************************************************MMMMMMMMMMMMMMMMMMMM************************************************************************************************************************************IMMMMMMMMMMMMMMMMMMI************************************************************************************************************************************BMMMMMMMMMMMMMMMMMMB************************************************************************************************************************************7MMMMMMMMMMMMMMMMMM7*************************************************************************************************************************************IMMMMMMMMMMMMMMMMI**************************************************************************************************************************************7MMMMMMMMMMMMMMMM7***************************************************************************************************************************************>MMMMMMMMMMMMMM>*****************************************************************************************************************************************>MMMMMMMMMMMM>*******************************************************************************************************************************************7IMMMMMMMMI7**********************************************************************************************************************************************7BIMMIB7*************************************************************************************************************************************************************************************************************************************************************************************************************************************************************************************************************************************************************************************************************************************************************************************************************************************************************************************************************************************************************************************************************************************************************************************************************************************************************************************************************************************************************************************************************************************************************************************************************************************************************************************************************************