<?xml version="1.0" encoding="UTF-8"?>
<OAI-PMH xmlns="http://www.openarchives.org/OAI/2.0/"
  xmlns:oai_dc="http://www.openarchives.org/OAI/2.0/oai_dc/" xmlns:dc="http://purl.org/dc/elements/1.1/">
  <responseDate>2027-01-08T06:00:00Z</responseDate>
  <request verb="ListRecords" metadataPrefix="oai_dc" from="2025-12-31" until="2027-01-07">https://gondar.example/oai</request>
  <ListRecords>
    <record>
      <header><identifier>oai:gondar:1</identifier><datestamp>2026-04-09</datestamp></header>
      <metadata>
        <oai_dc:dc>
          <dc:title>Conserving lime mortar in historic buildings</dc:title>
          <dc:creator>Dawit Alemu</dc:creator>
          <dc:language>en</dc:language>
        </oai_dc:dc>
      </metadata>
    </record>
    <record>
      <header><identifier>oai:gondar:2</identifier><datestamp>2026-05-30</datestamp></header>
      <metadata>
        <oai_dc:dc>
          <dc:title>Trachoma screen